# Backdated Policy Change

A customer calls in September to say that she replaced her car in May, but her policy was also changed in July. This page slots her amendment in where it belongs, replays the later ones on top, raises those that no longer make sense, and ends in one change notice with the extra premium or the refund. The customers and the rates are made up.

1. Choose one of the three sample policies, or open a new one.
2. Enter the effective date, or drag it along the timeline. Then change the vehicles, the drivers, their age bands or the address. A sample's form can also be filled in from the customer's call.
3. Settle each conflict, by rewriting the later change or withdrawing it. A replacement that would end a backdated cover or main driver can also be confirmed.
4. Check the price, by stretch of days and by charge. Then review the notice, issue it and print it.
5. If a notice turns out to be wrong, correct or reverse it from the list on file.

There's no server. Policies, notices and half-filled forms are kept in the browser, until you press Start over. What's typed in a dialog is only kept once you accept it. The page is written in Stet, whose pages are experimental, and it has only been tried in Chromium.

    stet run --watch    # serves it at http://127.0.0.1:8080, and needs Node 22.15 or later
    stet test           # runs the tests, some of them in Chromium, and with --scripts the crash test
    stet prove          # proves the claims
    stet release        # writes the site to site/dist

## Limits

- A withdrawn change only comes back if you correct or reverse the notice behind that, and only if it's replayed then. An opposite amendment doesn't offer it. So reversing every mistaken notice can still leave it withdrawn, as when it didn't fit yet, or was left as it stood, or its own notice was corrected meanwhile.
- A cover or main driver can end with no word about it. That happens if a later replacement is rewritten for another reason, if a later swap was entered as an addition and a removal, or if a new amendment's replacement is moved to a date when the outgoing vehicle has another.
- While a removal of the only vehicle is held back, a later replacement in that amendment isn't offered back in place of that vehicle. Its new vehicle can be added instead.
- A vehicle's body can't be edited. It has to be removed and added again, and the only vehicle needs a stand-in meanwhile.
- If a later change adds a driver who's there already, it can only be withdrawn, even if it has another age band. The band can then be changed by another amendment. Nor does any choice give a vehicle the body of its later addition.
- A later removal and addition of a driver aren't raised for a backdated band, which ends there.
- If a band is picked while the form's own addition of that driver doesn't fit its date, later picks may leave a change of band beside the addition. The price isn't affected.
- A correction can't mend the capitals in a name, since what's typed takes the spelling on file.
- A double click on Correct can change the effective date, if the page scrolls the timeline under the pointer. The form shows the new date.
- There's no VIN, so a car that's removed and a new one with its plate, make and model count as one, as [described below](#vehicles-and-their-plates).
- All policies share one save, with no way to export or delete one. The browser allows about 5 MB, which is some 80 policies with four vehicles and ten amendments each. Then nothing can be issued, and the only way to make room is Start over. One damaged policy makes them all unreadable, and two tabs that save within milliseconds can lose a notice.

## The rules that it keeps

These are **proved** of every notice that this version issues. [promises.stet](site/src/rules/promises.stet) states the main ones, which are claimed by `Policy.issue`, the only way to amend a policy.

An amendment is made of *changes*, and a policy's *history* is its changes in order of date. A change *fits* if it can be made to the terms that it finds. A later change that's *raised* is shown as a conflict, for the administrator to decide.

- **Every day has exactly one set of terms.** A notice's stretches cover the year with no gap and no overlap, and each day has its stretch's terms. Those always have a vehicle, list every vehicle's main driver, and list no plate or name twice in the same spelling. No amendment leaves the policy without a vehicle, even if another adds one that day.
- **No change that a notice makes, replays or restores adds a driver who's there already,** in any spelling. Which spellings count as one name is only tested.
- **Days before the effective date never change,** in their terms or in their price. For a correction that's the earlier of its two dates. No stretch that ends before that date is charged again, and no refund takes the premium below what those days cost.
- **The adjustment is the new total premium minus the old one, to the cent.** The stretches and the table of charges both add up to those totals. Cutting a stretch in two never moves a cent, and each is priced within a cent of its exact share of the yearly rate.
- **The amendment's own changes go into the history just as the form lists them.**
- **A later amendment is never silently dropped.** The notice records each of its changes. One that conflicts or can be restored is raised, and gets the decision that the administrator made. Any other is kept as it was. Whether a removal of the only vehicle is followed by an addition is only tested, and so are the terms on which that addition is raised. Nothing is issued while a conflict is open. Even a withdrawn change stays in the history, until its own notice is corrected or reversed.
- **No decision is issued unless every one of its conflict's choices was on offer when it was made.** A decision that an earlier version saved without its choices is the exception.
- **A correction or a reversal takes off only the amendment that it names.** The notice lists the changes that were in force, with their date. Those that had been withdrawn go for good too, and aren't listed. Every change after the old place or the new one is replayed. A correction on the same date keeps the old amendment's place, and any other amendment goes last on its day.
- **Nothing is restored unless the administrator chose that,** and an ordinary amendment never offers it. Once the page has found how a change stood before, it offers that as the first choice if it fits, and otherwise not at all. Finding how it stood is only tested.
- **A later replacement never ends a backdated cover or main driver without being raised.** If nothing else is wrong with it, it's raised for that very reason, and only then can it be kept as written. If it's raised for another reason, such as a driver who has gone, a rewrite can end them with no warning. Restoring it can end them too, and that choice's warning is only tested.
- **A change that's made in several parts keeps each of them.** The notice records every part, and each is in force for the same amendment and day. From then on each is a later change like any other, unless the administrator restores the whole in their place. Finding the parts that remain is only tested.
- **A rewrite is one that was on offer, and every offer fits and keeps the change's aim.** It may act on another vehicle, name another main driver or make only part of the change. It never brings in another vehicle, sets another cover, removes another driver, moves somewhere else, or sets another band or another driver's. The one exception is a carry-over, which gives a replacement's new vehicle the outgoing one's cover, main driver or both.
- **A change that's written for one vehicle never takes effect on another,** unless the administrator rewrote or restored it, and then the notice records that decision. A later removal of a driver hands over only the vehicles that it did before, unless it's raised. A policy that was saved when only plates were compared is an exception, [described below](#vehicles-and-their-plates).
- **A change of age band alters no other driver, and no vehicle's cover or main driver.** It gives the driver that it names their new band, and leaves the address alone too. That the band lasts on later days is only tested, and so is turning the bands that are picked into the form's changes.
- **A form that's in order is accepted.** It needs only a date in the year, changes that fit, conflicts that are settled, and something to alter. A decision settles its conflict if it's on offer, it was made about that problem, and no new choice has come up since. Which notices can be put right, and whether a correction alters anything, are only tested.
- **Amending a policy leaves the rest of it alone:** its number, its holder, its year, its opening terms and its earlier notices.
- **The notices match the history.** They're numbered from 1, and the history has just the changes that they list, each on its notice's day, apart from those of the notices that have been put right. [filing.stet](site/src/rules/filing.stet) states this, and every `Folder` claims it.

It's also proved that Start over asks first, and the compiler checks that every handler issues and saves by way of the checks below. The exceptions are Start over and the move of an earlier version's save.

**Where the proofs stop.**

- They take as given when a change fits, what it does, whether two vehicles are the same, the yearly rate, and which day a date is. All of that is only tested.
- They compare plates letter for letter, and bringing what's typed to one spelling is only tested. A policy that an earlier version left with one driver under two spellings still charges both, until the second addition is replayed.
- They say nothing of a sum that's too large for 64 bits, which would panic.
- They end at the notice's record, before it's saved or drawn.

These are **checked as the page runs**:

- The notice that's issued is the one that was reviewed. If another tab has changed the form, nothing is issued.
- A notice is only issued if it was saved, and nothing is saved over what can't be read. See [Saving](#saving).
- Each part of a change still fits once those before it have been made.
- What's saved is only read if each change in force can be made where it stands, each amendment leaves a vehicle, and the notices match the history. A saved notice's figures aren't worked out again.

These are **only tested**:

- **That the latest notice, if it's an ordinary amendment, can be reversed to the same terms on every day, for just the opposite amount.** A generated test does that after other amendments, corrections and reversals.
- Which changes can be restored, and to what. A generated test checks corrections, reversals and chains of them against the model, which remembers each decision where the program works it out from the notices.
- The warning on a choice that restores a replacement. The same generated test checks which choices call for one, and page tests read it.
- That a removal of the only vehicle is kept if its amendment goes on to add one, and what's asked while that's undecided. Generated tests check such amendments against the model, and that none has its removal raised and still adds a vehicle.
- That a conflict names both bodies or both bands. Tests try every pair.
- That a pick sets just that band and picking again adds no further change, and that a backdated band leaves every vehicle and every other driver as they were on each later day. Generated tests check both.
- What Correct puts on the form, that a correction has to alter something, and what the form says of a correction's replacement.
- When a change fits, what it does to the terms, and the yearly rate. Generated tests check those against [a model](site/src/rules/model.tests) that calls none of the program's functions.
- Each amendment's own line in the table of charges. A generated test issues amendments in any order of dates, in years of 365 and 366 days, and checks each notice's conflicts, terms, stretches and charges against that model.
- Which problem a conflict is said to have, and that the rewrites on offer include the useful ones, such as each carry-over.
- Which parts of an addition or a replacement remain. Tests try every mix of the three.
- That policies and forms which earlier versions saved still open as they were, and that their notices can be put right. Page tests open fifteen real saves, and put notices right in some of them.
- Whether two vehicles are the same, and the tidying of typed names and plates.
- That keeping a plate costs what a new plate would, given the same decisions. A generated test backdates both replacements into the same history.
- That a policy which was saved when only plates were compared keeps its terms. A generated test checks that against a model of that rule, and page tests open a real save and reverse its notice.
- The length of a policy's year and which day a date is, for every first day in 2027 and 2028, and around 2100.
- All that the page draws and says, and saving. Page tests read back the figures, measure the timeline, and try storage that's full or damaged. They try every mix of a step in each of two tabs, with and without an earlier version's save. [A script](test/crash.mjs) kills the browser just after a notice is issued.
- Printing. Tests check that the button prints, and that the print styles show the whole notice and nothing else at the width of A4. None checks where the sheets break.

## A driver's age band

- **Each driver under "Terms from" has a choice of the three bands,** even the only driver. The new band holds from the effective date until the year ends, or a later change sets another or removes the driver. It sets that driver's fee, and the rate of each vehicle whose main driver they are.
- The form and the notice show one change, with the name, the new band and the old. The timeline shows each band on its own days.
- Picking again on the same form leaves one change, or none if it's back to the old band. For a driver who's added on that form, it alters the addition. The [limits](#limits) have one exception.
- A later change of band is raised if its driver has gone, or is in another band than it was written for. It can be withdrawn, or made from the band that they're in by then, if that isn't the new one already. It's never offered for another driver.
- A later removal and addition of the driver aren't raised for a backdated band. From then on they're in the band that the addition gives.

## A later replacement

- **It's raised if it would end a backdated cover or main driver.** That's when the outgoing vehicle's cover, just before it, differs both from what's on file there and from the new vehicle's. The same goes for the main driver, and the conflict names each difference.
- You can carry either or both over to the new vehicle, keep the replacement as written, or withdraw it. The notice marks those Rewritten, Confirmed and Withdrawn. Keeping it as written also keeps whatever an earlier notice rewrote in it, and it's only raised again by the same rule.
- A replacement that's raised for another reason isn't offered a carry-over. A removal and an addition don't count as a replacement, even on one notice.
- **If its new vehicle is already on the policy, up to three parts remain:** the cover, the main driver, and removing the outgoing vehicle. A later addition has the first two. A part is left out if it's already so, or if its driver isn't listed. If two or more remain, the first choice does them all, and each is offered alone too.
- The form and the notice name every part, and their cost stays on that later amendment's line. Once issued, each part is replayed as a change of its own, so a decision on one leaves the others in force.

## Selling the only vehicle

- **A later removal of what's now the only vehicle is kept if the same amendment goes on to add one that takes effect.** That's so even if the plate, or the car itself, is the same. Otherwise it's raised, even if another amendment adds a vehicle that day.
- The form's own changes follow the same rule, so such an amendment can be corrected as it stands. The only vehicle still has no Remove button.
- If the addition is raised, that's asked first, as if the old vehicle had gone. The removal waits, and so does a removal of that vehicle's driver. If the addition is withdrawn, they need decisions too.
- A removal can be restored, or rewritten for the only vehicle, once the addition takes effect. A rewrite isn't offered if the addition has that vehicle's plate and needs a decision of its own.

## A vehicle or driver that's there already

- **If a later addition or replacement finds its new vehicle on the policy with another body, the conflict names both bodies.** It says that the one on the policy goes on being charged. So does a driver's later addition that finds them in another band.
- The new notice says the same. It alters no choice and no price, and reopens no decision. A notice that an earlier version issued reads as it did.

## Putting a notice right

- **Each notice offers Correct and Reverse,** unless it's a reversal or has been put right already. Both ask before replacing a form that has changes, or that's putting a notice right.
- Correct fills the form with the amendment's date, its reason and its changes now in force. It can't be issued until the date or the changes differ, and the same changes in another order don't count.
- Reverse takes the amendment off and puts nothing in its place. A correction with no changes left is a reversal, whatever date is on the form, and a reversal that's given a change is a correction.
- **The old amendment's changes have no effect on any day,** and are never offered again. Reversing a correction doesn't bring back the amendment that it replaced.
- A correction on the same date keeps the old amendment's place among that day's. On another date it goes last on that day. The notice is effective from the earlier of the two dates, and every amendment after either place is replayed.
- If a correction's replacement gives the new vehicle another cover or main driver than the outgoing one has by then, the form says so, without blocking it.
- The new notice names the old one, and lists what's taken off and what's put in. The old amendment's charge goes to $0.00, and after that it's in neither the table of charges nor the timeline. The old notice reads as it was issued, and the list on file says which notice put it right.

### Restoring a later change

- **A later change is raised if the old notice rewrote, split or withdrew it, and it would now fit as it stood before.** The same goes for any notice that the old one corrected, however far back, and then it's the first of those decisions that counts. It isn't raised for that if it already stands that way.
- The first choice restores it. The usual choices follow, or if it wouldn't otherwise be raised, one choice to leave it as it stands. The notice marks those Restored and Left as it stood.
- A split change comes back whole, in place of all its parts. That's asked at its first part, and the others wait for the answer. With any other answer they're replayed one by one. A part that one of those notices rewrote or withdrew can also be restored by itself.
- To be offered, a change only has to fit, as one on the form does. So a replacement can be restored even though that ends a backdated cover or main driver. The choice says so whenever the new vehicle would get another cover or main driver than the outgoing one has by then, backdated or not.
- On a notice, a line that's marked Restored leads with the change that came back. Beneath it is what that replaces, if anything was in force. That goes for notices on file too.
- Only a change that's replayed is offered. If a correction moved an amendment past a change and left that as it stood, reversing the correction doesn't offer it again, since days before the effective date never change.

## Saving

- **A notice that's stamped Issued is on file after a reload, whatever other tabs of this version are open.** The exceptions are a later Start over, and the crashes, damage and saves within milliseconds below.
- If the browser can't save a notice, as when its storage is full, nothing is issued and the form stays as it was. So a browser that allows no storage can't issue one. If another tab saves after that, the first can't save until it's reloaded.
- If what's saved can't be read, it's left as it is, and a warning stays up. The samples can be tried meanwhile, but nothing is saved or issued. Start over erases it.
- What's saved outlasts a crash of the browser, apart from its last moment.
- A save from an earlier version of the page is moved to that safer storage as the page opens, and the earlier version then no longer sees it. If there's no room for a copy, it's used where it is, and a crash can lose its last minute. If another tab finds room and moves it, every open tab follows. Close any tab that still runs an earlier version, since this one can't stop it from saving in the old place.
- An earlier version of the page can't read a save that has a correction, a reversal, a carry-over, a confirmation, a choice of several parts, a change of age band or a removal of the only vehicle in it. It warns, and leaves the save as it is. But it may take a half-filled correction for a new amendment, so clear those before going back to one.
- If two tabs save within a few milliseconds, one of the changes may be lost, even a notice.

## Vehicles and their plates

- Two vehicles are the same only if both the plate and the make and model match. Case and extra spaces in the make and model are ignored, and so are case, spaces and dashes in the plate. Invisible characters are ignored in both.
- Two vehicles never share a plate on the same day.
- A replacement may keep the outgoing vehicle's plate. If the make and model match too, Replace refuses it, and says to tell the two apart, as by the year: "2024 Honda Civic".
- **The limit of this rule** is that the page only knows what's typed. If a vehicle is removed, and one is added with the same plate, make and model, they count as one, and later changes carry over with nothing raised. If the same vehicle is typed another way, such as "Civic" for "Honda Civic", it counts as another.
- A later change to a vehicle that has gone is raised, whichever vehicle has its plate now.
- If a later change brings in a vehicle whose plate another has by then, it's raised too. That other vehicle isn't offered the newcomer's cover or driver. So keeping a plate can call for a decision that a new plate wouldn't.
- A policy that was saved when only plates were compared keeps its notices, its terms and its premium. If one of its changes was made to another vehicle than it names, it's replayed as rewritten for that vehicle, and later notices name that one.

## Where the brief was silent

- A policy runs for one year. Any day in it can be the effective date, whatever today is.
- A new amendment goes after any that's on file for the same day.
- A later change conflicts if its vehicle or driver has gone or is already there, or if its amendment would leave the policy with no vehicle, or if it would leave a vehicle with no driver. A change of cover, of main driver, of age band or of address also conflicts if it finds another than it was written for, since it would otherwise overwrite the backdated change unseen. So does a driver's removal, if they have become the main driver of another vehicle.
- **A decision is asked for again whenever its conflict has a choice that it didn't have when that was made,** or has another problem, or has lost the choice that was picked. Losing another choice reopens nothing. A choice counts as new if any of its particulars differ, such as the cover that it changes from. A decision that an earlier version saved without its choices stands for as long as it's on offer.
- Once it's issued, a rewritten change is replayed as rewritten, and a withdrawn one stays withdrawn, unless it's restored.
- An issued notice is never edited. A mistake is put right by another notice.
- A driver is known by their name, ignoring case, extra spaces, invisible characters and the kind of hyphen or apostrophe. What's typed takes the spelling that the policy has for them, even in a withdrawn change. An addition in another spelling doesn't fit while they're listed, so if an earlier version issued one, it's raised when it's next replayed.
- Odd cents are spread over the year, so two stretches of the same length and rate can differ by a cent.

## The code

- site/src/rules/ has the rules, with no vars or views. Read terms, history, places, replay, vacancy, restoring, stretches, policy and folder, in that order. upgrade.stet reads the policies that were saved when only plates were compared.
- site/src/desk.stet has the page's state, wording.stet its sentences, and samples.stet the sample policies.
- site/src/views/ has the parts of the page, most with their own styles and tests.

The page uses Stet's look, data table, dialogs, tabs, toasts, tooltips and icons. It leaves out the combobox, since no list has more than a few options; extra/diff_view, which compares texts and not spans of days; and extra/undo, since each change on the form can be taken back by itself and a notice is only put right by another.
