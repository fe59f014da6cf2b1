# Reviews

## 2027-01-09, at c58102e

I found two bugs, and both take an unusual run of steps. All dates are in 2026, and each case starts from Start over.

### What I tried

All of it was on the built page, in Chromium.

- The ticket's eight cases, which give its refunds, extra premiums and wording.
- About 9,700 random steps on Maria's sample, which issued some 1,150 amendments, corrections and reversals. Each one's totals matched my own day-by-day pricing of the timeline. About 1,500 reloads showed the same page as before, and 236 reversals of the latest amendment would have put back every day's terms. Nothing panicked.
- Chains of corrections, a band moved past another band, dates and bands entered by keyboard, a policy from February 29, two far-apart time zones and a phone's width.
- Two tabs issuing one notice, full storage, a save that's cut short or damaged, and the eight old saves.
- Printing a notice for a policy with 44 of them, which took eight sheets and ended with its total.

### Bugs

**1. One driver can be listed and charged twice, under two spellings.** On Maria's sample, clear the form, and then:

1. From June 1, add Leo Alvarez, under 25. Withdraw July's addition of him, and issue notice 4.
2. Correct notice 4, which named the wrong child. Take Leo back, add Nina Alvarez under 25, and leave July's addition as it stands. Issue notice 5.
3. From June 10, add `leo alvarez`, in lower case, under 25. Issue notice 6.
4. Correct notice 5 to June 2.

*The right answer:* July's addition isn't offered, since Leo is on the policy by then, and the refund is $0.50. README.md says that a driver is known by their name, ignoring case, and keeps one spelling all year. The page gives that answer if step 3 has `Leo Alvarez`.

*What it did:* it said that July's addition "would now fit", and offered Restore first. With that choice it issued an extra premium of $83.34. From July 15 the policy has both "leo alvarez" and "Leo Alvarez", and charges each a driver's fee.

**2. Picking a band doesn't always alter the form's own addition.** The price isn't affected. On Ruth's sample, fill in the form from the call, which adds Erik under 25. Set the date to October 1, where that addition doesn't fit, and pick 25 to 69 for him. Set the date back to May 30, and pick 70 or over.

*The right answer:* one change for Erik, which adds him at 70 or over. The ticket says that a pick alters the addition of a driver who's added on that form, and README.md says that this holds even while a change doesn't fit its date.

*What it did:* the form has both "Add Erik Lindqvist as a driver (Under 25)" and "Put Erik Lindqvist in the 70 or over age band (Was under 25)", though he'd never be under 25 on any day.

### For the owner to decide

README.md names or allows each of these, but they could hurt a customer or the desk. The cases are on Maria's sample, with the form cleared unless they use her swap.

1. **Reversing every mistaken notice can still leave July's full cover withdrawn,** and the last reversal doesn't offer it back. Should it, whenever the change would fit again?
   - Issue collision on the Civic from May 12, withdrawing July's cover. Issue a swap of the Civic from June 1. Reverse notice 4, keeping the swap as written, and then notice 5. The premium ends at $1,448.44, where it began at $1,723.28.
   - Issue her swap, withdrawing July's cover. Correct notice 2 to July 16, and reverse notice 4. Neither of those notices mentions the cover, and the premium ends at $1,447.95.
   - Issue her swap in the same way, correct it to August 1 leaving the cover as it stands, and reverse the correction. That comes to $1,448.44 too.
2. **A cover can end with no word about it.** Should these get the warning that a restored replacement has?
   - Issue a Kia in place of the Ranger from September 1, on liability for Daniel. From May 12, put the Ranger on full cover and remove Daniel. The conflict only says that Daniel has gone, and each rewrite puts the Kia on liability.
   - If September's swap was entered as an addition and a removal, backdated full cover on the Ranger raises nothing.
   - Replace the Civic from July 1, and then move the date to August 1. The new car is on liability, though the Civic is on full cover by then. Only a correction's form says so.
3. **A later addition of a driver can leave them in the wrong band.**
   - Issue Nina at 25 to 69 from October 1, and then backdate her to June 1, under 25. October's addition can only be withdrawn, and the conflict doesn't point out that the bands differ. She pays $35.29 too much unless someone issues another amendment.
   - Issue a removal and an addition of Leo, under 25, on October 1. Then put him in 25 to 69 from September 1. Nothing is raised, and he's under 25 again from October. The ticket says that a band holds for the rest of the year.
4. **Two cars with one plate, make and model count as one.** Remove the Civic from May 12 and add a compact "honda civic" with its plate, and July's cover goes to the new car with nothing raised.
5. **Two tabs can both show Issued, and one notice be lost.** That happened in all of eight tries on different policies, with the clicks scripted for the same millisecond. It's unlikely by hand.
6. **Start over is the only way out of full or damaged storage, and erases every policy.** One wrong word in Ruth's record made Maria's issued notice unreadable too, and there's no export. The page did warn in both cases.

## 2027-01-09, at e6b254a

I looked where the review above didn't, and found two more bugs. The first comes of ordinary use, and the second is rare. The code is the same, so that review's findings stand too. All dates are in 2026, and each case starts from Start over.

### What I tried

All of it was on the built page, in Chromium.

- About 13,000 random steps on Tom's and Ruth's samples and a new policy, with shared plates and odd text such as `__proto__`, markup, Arabic and emoji. They issued some 1,700 notices. Both tables always added up, each pick took effect, notices read the same later, and a second tab that was loaded afresh showed the same page. Nothing panicked.
- The order of changes within a later amendment, and decisions that outlive the form that they were made on.
- Killing the browser after a notice, after Start over, twice running, and just after an earlier version's save was moved. Nothing was lost.
- A 4.9 MB save of 64 policies, where a keystroke took about 0.1 s and issuing 0.2 s.
- Double clicks in ten sizes of window, printing long words in dark mode, four other browser languages, and policies that start in 1582 and 9998.

### Bugs

**1. A backdated removal can force a sold car back onto the policy.** On Maria's sample, clear the form, and then:

1. From September 1, remove the Civic, and then add a Kia Niro (5KIA300, SUV) on liability for Maria. Issue notice 4.
2. From June 1, remove the Ranger.

*The right answer:* a refund of $471.35. September's amendment still makes sense, since the policy has the Civic until August 31 and the Kia from September 1. README.md has a change conflict if it would leave the policy with no vehicle, but no day is without one here. The page gives that answer, with nothing raised, if step 1 adds the Kia first.

*What it did:* it said that the Civic "is the only vehicle left on the policy", and **the only choice was to withdraw its removal**. The notice refunded $2.06, and keeps the Civic on full cover until December 31, which is $469.29 too much. It takes a further amendment to get that back. Correcting notice 4 to the other order beforehand is refused, as altering nothing.

Reversing notice 1 in place of step 2 meets the same conflict. So does a step 1 that removes the Civic and adds it again, which is README.md's way to change a vehicle's body.

**2. An issued notice can be lost without warning, once a large old save has been erased.** It needs an earlier version's save that's too large to be moved, which is over half of the browser's 5 MB. I made one of 3 MB by repeating the policy in golden/cover_ended_issued.json, and put it in localStorage under `desk`.

1. Open the page, and press Start over.
2. Open the page in a second tab, and do nothing there.
3. In the first tab, issue Maria's swap, withdrawing July's cover. Then reload it.

*The right answer:* four notices on file, and a premium of $1,553.14. README.md says that a notice is only issued if it was saved. It allows for a loss in a crash, or when two tabs save within milliseconds, and these steps were a second or more apart.

*What it did:* notice 4 was stamped Issued. After the reload there were three notices, and the premium was $1,723.28.

### For the owner to decide

1. **An old decision settles a conflict even when a better choice has come up.** README.md only asks again for a new problem, part or way to restore. Should any new choice count?
   - On Maria's cleared form, remove the Civic from May 12, and withdraw July's cover. Then add the RAV4 (SUV) on liability. "Put the Toyota RAV4 on full cover" is now on offer, but the page says Settled and Ready to issue. It refunds $170.14, where that choice costs an extra $168.84.
   - The decision even outlives taking back every change. Withdraw July's cover for her swap, take the swap back, and replace the Civic with a Kia from June 20. The cover is withdrawn without being asked about again.
2. **A later addition of a vehicle can leave it with the wrong body,** as the review above found of a driver's band. On Tom's sample, add the Mazda MX-5 (8ZMX005) from July 1, on collision for Ada, and leave Body at Sedan, where it starts. August's addition of it as a sports car can only be withdrawn. The conflict doesn't point out that the bodies differ, and the timeline shows none. He's refunded $494.90 for having the car longer, where a sports car costs an extra $279.67.
3. **A correction can't mend the capitals in a name,** since a driver keeps one spelling all year. Issue the addition of "nina alvarez", correct that notice, take her back and add "Nina Alvarez". The form puts her back in lower case, and can't be issued.
4. **A double click on Correct can change the effective date.** Issue Maria's swap with the cover moved to the RAV4, and double-click Correct on notice 4 in a window of 820 by 1,100. The page scrolls, and the second click lands on the slider, which moves May 12 to September 21. I saw it at that size alone, and the form does show the new date.
