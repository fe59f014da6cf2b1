# Backdated Policy Change

This page is for an insurance administrator who hears about a change late. A customer calls in September to say that she replaced her car in May, but her policy was also changed in July. The page slots her amendment in where it belongs, replays the later ones on top, and raises those that no longer make sense. It ends in one change notice, with the extra premium or the refund. The customers and the rates are made up.

## Try it

With Stet and Node 22.15 or later, run `stet run --watch` in this folder, and open http://127.0.0.1:8080. There's no server behind the page, so your work stays in the browser until you press Start over.

1. The page opens on Maria Alvarez's policy. Her form is already filled in, to replace the Honda Civic with a Toyota RAV4 from May 12, 2026.
2. Look under "Later amendments". July's amendment put the Civic on full cover, and needs a decision, since the Civic has gone by then.
3. Choose "Put the Toyota RAV4 on full cover". Her premium goes from $1,723.28 to $1,892.12, for an extra $168.84. The tables show that by stretch of days and by charge.
4. Press "Review the notice", and then "Issue the notice". You can now print it.

To make an amendment of your own, choose one of the three policies or open a new one. Enter the effective date, or drag it along the timeline, and then change the vehicles, the drivers, their age bands or the address. A sample's form can also be filled in from the customer's call. If a notice turns out to be wrong, correct or reverse it from the list on file.

## What's proved and what's only tested

A policy's *terms* are its vehicles, drivers and address. An amendment is made of *changes*, and the *history* is all of those in order of date. A change *fits* if it can be made to the terms that it finds. A later change that's *raised* is shown as a conflict, for the administrator to decide. One that's *restored* is put back as it stood before a mistaken notice.

### Proved

These hold of every notice that this version issues. `Policy.issue` is the only way to amend a policy, and [promises.stet](site/src/rules/promises.stet) states most of what it claims. The first four are the rules in [the brief](SPEC.md).

- **Every day has exactly one set of terms.** A notice's stretches cover the year with no gap or overlap, and each day has its stretch's terms.
- **Days before the effective date never change,** in their terms or their price. No stretch that ends before that date is charged again, and no refund takes the premium below what those days cost.
- **A later amendment is never silently dropped.** The notice records each of its changes. One that conflicts or can be restored is raised, and gets the administrator's decision. Any other is kept as it was, unless it's a part whose whole is restored. A change that's split keeps each part, in force for the same amendment and day. Even a withdrawn change stays in the history, until its own notice is corrected or reversed.
- **The adjustment is the new total premium minus the old one, to the cent.** The stretches and the table of charges both add up to those totals. Each stretch is within a cent of its exact share of the yearly rate, and cutting one in two never moves a cent.
- **The terms make sense.** Every amendment leaves a vehicle, every main driver is listed, and no plate or name is listed twice in the same spelling. No change that's made, replayed or restored adds a driver who's there already, in any spelling.
- **A form is accepted just when it's in order,** and its changes go into the history as it lists them, in the place that [the rules](#dates-and-prices) give. It needs a date in the year, changes that fit, no open conflict, and something to alter.
- **A decision settles its conflict just when it's on offer,** it was made about that very problem, and no new choice has come up since. One that an earlier version saved without its choices needs only the first two.
- **Every rewrite on offer fits, and keeps the change's aim.** It may act on another vehicle, name another main driver or make only part of the change. It never brings in another vehicle, removes another driver, moves somewhere else, or sets another cover, another band or another driver's band. The exception is a carry-over, which gives a replacement's new vehicle the outgoing one's cover, main driver or both.
- **No change takes effect on another vehicle than it names,** and a later one that isn't raised alters only those that it was written for. If it's a replacement, it ends no backdated cover or main driver. One that fits but would end them is raised for that very reason, and only then can it be kept as written.
- **A change of age band gives its driver that band,** and alters no other driver, no vehicle and no address.
- **A correction or a reversal takes off only the amendment that it names,** and lists the changes that were in force. Every change after its old place or its new one is replayed.
- **Nothing is restored unless the administrator chose that,** and an ordinary amendment never offers it. Once the page has found how a change stood, that's the first choice if it fits, and otherwise isn't offered.
- **The notices match the history.** They're numbered from 1, and the history has just the changes that they list, each on its notice's day, apart from those of notices that have been put right. Amending a policy never alters its number, holder, year, opening terms or earlier notices.
- **Start over asks first.**

The proofs end at the notice's record, before it's saved or drawn. They say nothing of a sum that's too large for 64 bits, which would panic.

### Checked as the page runs

- The notice that's issued is the one that was reviewed, and is only issued if it was saved. Nothing is saved over what can't be read. The compiler checks that no handler goes around these checks, apart from Start over and the move of an earlier version's save.
- Each part of a split change still fits once those before it have been made.
- A save is only read if each change in force can be made where it stands, each amendment leaves a vehicle, and the notices match the history. A saved notice's figures aren't worked out again.

### Only tested

Many of these are compared with [a slow model](site/src/rules/model.tests) that calls none of the program's functions, on generated amendments, corrections and reversals.

- **What the proofs take as given** is only tested. That's when a change fits, what it does, the yearly rate, the length of the year and which day a date is. It's also whether two vehicles are the same, which spellings count as one name, and how a typed name or plate is tidied.
- **The particulars of a conflict** are only tested. That's which problem it has, whether it names both bodies or both bands, which parts of a change remain, and whether the useful rewrites are among those on offer.
- **Whether a removal of the only vehicle is followed by an addition** is only tested, as are the terms on which that addition is raised and what's asked meanwhile.
- **Much of putting a notice right** is only tested. That's which notices can be put right, what Correct puts on the form, whether a correction alters anything, how each change stood before, and the warnings about a replacement. So is the rule that the latest notice, if it's an ordinary amendment, can be reversed to the same terms for just the opposite amount.
- **Each amendment's own line in the table of charges** is only tested. So is the rule that keeping a plate costs what a new plate would, given the same decisions.
- **How a picked band becomes a change on the form** is only tested, and so is what a backdated band does on later days.
- **Old saves** are only tested. Page tests open [sixteen real ones](site/src/old_saves.tests) and put some of their notices right, and a generated test covers policies that were saved when only plates were compared.
- **All that the page draws, says, saves and prints** is only tested, and only in Chromium and a simulated browser. The tests try full and damaged storage and two tabs at once, and [a script](test/crash.mjs) kills the browser just after a notice is issued. None checks where the printed sheets break.

## The rules

### Dates and prices

- A policy runs for one year, and any day in it can be the effective date, whatever today is.
- An amendment goes last on its day. The exception is a correction on the same date, which keeps the old amendment's place.
- Odd cents are spread over the year, so two stretches of the same length and rate can differ by a cent.

### Conflicts and decisions

- A later change is raised if its vehicle or driver has gone or is there already, or if it would leave a vehicle with no driver. A change of cover, main driver, age band or address is also raised if it finds another than it was written for, since it would overwrite the backdated change unseen. So is a driver's removal, if they have become the main driver of another vehicle.
- If a later change's new vehicle or driver is there already with another body or band, the conflict and the notice name both. They say that the one on the policy goes on being charged.
- A decision that no longer settles its conflict is asked for again. Losing a choice that wasn't picked reopens nothing, but a choice is new if any of its particulars differ, such as the cover that it changes from.
- Once it's issued, a rewritten change is replayed as rewritten, and a withdrawn one stays withdrawn, unless it's restored.

### Vehicles and plates

- Two vehicles are the same only if the plate and the make and model all match. Case and invisible characters are ignored, as are extra spaces in a make and model, and any spaces and dashes in a plate.
- Two vehicles never share a plate on the same day. A replacement may keep the outgoing vehicle's plate, but if the make and model match too, Replace says to tell the two apart, as by the year.
- A later change to a vehicle that has gone is raised, whichever vehicle has its plate now. So is one that brings in a vehicle whose plate another has by then, and that other isn't offered the newcomer's cover or driver. Keeping a plate can therefore call for a decision that a new plate wouldn't.

### Replacing a vehicle

- A later replacement is raised if it would end a backdated cover or main driver. That's when the outgoing vehicle's, just before it, differs both from what's on file there and from the new vehicle's. The conflict names each difference.
- You can carry either or both over, keep the replacement as written, or withdraw it, which the notice marks Rewritten, Confirmed and Withdrawn. Keeping it also keeps whatever an earlier notice rewrote in it, and it's only raised again by the same rule.
- If its new vehicle is on the policy already, up to three parts remain: the cover, the main driver, and removing the outgoing vehicle. A later addition has the first two. A part is left out if it's already so, or if its driver isn't listed. If several remain, the first choice does them all, and each is offered alone too.
- The form and the notice name every part, and their cost stays on that later amendment's line. Once it's issued, each part is replayed as a change of its own.

### Selling the only vehicle

- An amendment may remove the only vehicle if it goes on to add one that takes effect, even with the same plate or the same car. Otherwise the removal is *held back*, even if another amendment adds a vehicle that day. A later removal is then raised, and one on the form doesn't fit.
- If the addition is raised, that's asked first, as if the old vehicle had gone. The removal waits, and so does a removal of that vehicle's driver. If the addition is withdrawn, they need decisions too.
- A removal can be restored, or rewritten for the only vehicle, once the addition takes effect.
- The only vehicle has no Remove button.

### Drivers and age bands

- A driver is known by their name, ignoring case, extra spaces, invisible characters and the kind of hyphen or apostrophe. What's typed takes the spelling that the policy has for them, even in a withdrawn change.
- Any driver, even the only one, can be put in any of the three bands. The band sets their fee, and the rate of each vehicle whose main driver they are. It holds until the year ends, or until a later change sets another or removes them.
- The form and the notice show one change, with the name, the new band and the old, and the timeline shows each band on its own days. Picking again on the same form leaves one change, or none if it's back to the old band. For a driver who's added on that form, it alters the addition.
- A later change of band that's raised can be withdrawn. It can also be made from the band that its driver is in by then, unless that's the new one already.

### Correcting and reversing a notice

- An issued notice is never edited, and a mistake is put right by another. Each notice offers Correct and Reverse, unless it's a reversal or has been put right already. Both ask before replacing a form that has changes or is putting a notice right.
- Correct fills the form with the amendment's date, its reason and its changes now in force. It can't be issued until the date or the changes differ, and another order doesn't count. Its notice is effective from the earlier of the two dates.
- Reverse puts nothing in the amendment's place. A correction with no changes left is a reversal, whatever its date, and a reversal that's given a change is a correction.
- The old amendment's changes go for good, even those that had been withdrawn, which the notice doesn't list. Reversing a correction doesn't bring back the amendment that it replaced.
- If a correction's replacement gives the new vehicle another cover or main driver than the outgoing one has by then, the form says so, without blocking it.
- The new notice names the old one, and lists what's taken off and what's put in, with their dates. The old amendment's charge goes to $0.00, and after that it's in neither the table of charges nor the timeline. The list on file says which notice put it right.

### Restoring a later change

- When a notice is put right, a later change is raised if that notice rewrote, split or withdrew it, and it would now fit as it stood before. The same goes for any notice that it corrected, however far back, and then the first of those decisions counts. A change isn't raised for this if it already stands that way.
- The first choice restores it. The usual choices follow, or if it wouldn't otherwise be raised, one choice to leave it as it stands. The notice marks those Restored and Left as it stood. A Restored line leads with the change that came back, and beneath it is what that replaces, if anything was in force.
- A split change comes back whole, in place of all its parts. That's asked at its first part, while the others wait, and with any other answer they're replayed one by one. A part that was rewritten or withdrawn can also be restored by itself.
- A change only has to fit to be offered back, so restoring a replacement can end a backdated cover or main driver. The choice warns whenever the new vehicle would get another cover or main driver than the outgoing one has by then, backdated or not.

### Saving

- Policies, notices and half-filled forms are saved as you go. What's typed in a dialog is only kept once you accept it.
- A notice that's stamped Issued is on file after a reload, whatever other tabs of this version are open. The exceptions are a later Start over, and the [limits of storage](#limits) below. If another tab has changed the form since you reviewed it, nothing is issued.
- If a notice can't be saved, as when storage is full or isn't allowed, nothing is issued and the form stays as it was.
- A save that can't be read is left as it is, under a warning, until Start over erases it. The samples can be tried meanwhile, but nothing is saved or issued.

### What earlier versions saved

- An earlier version's save is moved to storage that outlasts a crash as the page opens, and that version then no longer sees it. If there's no room for a copy, it's used where it is. If another tab finds room and moves it, every open tab follows.
- A policy that was saved when only plates were compared keeps its notices, terms and premium. If one of its changes was made to another vehicle than it names, it's replayed as rewritten for that vehicle, and later notices name that one.
- A policy that lists one driver in two spellings charges both, until the second addition is next replayed and raised.

## Limits

These concern amendments and decisions.

- A withdrawn change only comes back if you correct or reverse the notice behind that, and only if it's replayed then. An opposite amendment doesn't offer it, and nor does reversing a correction that moved past it. So reversing every mistaken notice can still leave it withdrawn, as when it didn't fit yet, or was left as it stood, or its own notice was corrected meanwhile.
- A cover or main driver can end with no word about it, in three ways. A later replacement that's raised for another reason, such as a driver who has gone, is offered no carry-over. A later removal and addition don't count as a replacement, even on one notice. And a new amendment's replacement can be moved to a date when the outgoing vehicle has another cover or main driver.
- While a removal of the only vehicle is held back, a later replacement in that amendment isn't offered back in place of that vehicle. Its new vehicle can be added instead.
- A later removal isn't offered a rewrite for the only vehicle if the addition after it has that vehicle's plate and needs a decision of its own.
- A vehicle's body can't be edited, and no choice gives it the body of its later addition. It has to be removed and added again, and the only vehicle needs a stand-in meanwhile.
- There's no VIN, so the page only knows what's typed. A car that's removed and a new one with its plate, make and model count as one, and later changes carry over with nothing raised. The same car counts as another if it's typed another way, such as "Civic" for "Honda Civic".
- A later addition of a driver who's there already can only be withdrawn, even if it has another age band. The band can then be changed by another amendment.
- A backdated band ends, with nothing raised, where a later amendment removes the driver and adds them again. From then on they're in the band that the addition gives.
- If a band is picked while the form's own addition of that driver doesn't fit its date, later picks may leave a change of band beside the addition. The price isn't affected.
- A correction can't mend the capitals in a name, since what's typed takes the spelling on file.
- A double click on Correct can change the effective date, if the page scrolls the timeline under the pointer. The form shows the new date.

These concern storage.

- All policies share one save, with no way to export or delete one. The browser allows about 5 MB, which is some 80 policies with four vehicles and ten amendments each. Then nothing can be issued, and only Start over makes room. One damaged policy makes them all unreadable.
- If two tabs save within a few milliseconds, one of the changes may be lost, even a notice. A tab whose save failed can't save again once another tab has, until it's reloaded.
- A crash of the browser can lose the last moment's work, or the last minute's if an earlier version's save couldn't be moved.
- Close any tab that still runs an earlier version, since this one can't stop it from saving in the old place.
- An earlier version can't read a save that has a correction, a reversal, a carry-over, a confirmation, a choice of several parts, a change of age band or a removal of the only vehicle. It warns, and leaves the save as it is. But it may take a half-filled correction for a new amendment, so clear those before going back to one.

## The code

The page is written in Stet, whose pages are experimental.

    stet test       # runs the tests, some of them in Chromium, and with --scripts the crash test
    stet prove      # proves the claims
    stet release    # writes the site to site/dist

- site/src/rules/ has the rules, with no vars or views. Read them in this order, and skip the files that end in _specs or _lemmas, which only the proofs use.
  1. terms, change, fitting and history say what a policy covers, and how a change alters that.
  2. judging decides whether one change is raised, remedies finds its choices, and review is the record of that.
  3. vacancy tells the whole rule for the only vehicle.
  4. places, playing and replay slot an amendment in, and restoring finds what can come back.
  5. stretches and charges price it, and policy and folder issue the notice.
- In site/src/, desk.stet has the open folder and its form, saving.stet the browser's storage, wording.stet the sentences, and samples.stet the sample policies. views/ has the parts of the page.
- A module's tests are beside it, and the other tests are named for their subject. The page tests share page_steps.tests, and the rules' tests share fixtures.tests, settling.tests and drawn.tests.

The page uses Stet's look, data table, dialogs, tabs, toasts, tooltips and icons. It leaves out the combobox, since no list has more than a few options, and extra/diff_view, which compares texts and not spans of days. It leaves out extra/undo too, since each change on the form can be taken back by itself, and a notice is only put right by another.
