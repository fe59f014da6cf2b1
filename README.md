# Backdated Policy Change

A customer calls in September to say that she replaced her car in May, but her policy was also changed in July. This page slots her amendment in where it belongs, replays the later ones on top, raises those that no longer make sense, and ends in one change notice with the extra premium or the refund. The customers and the rates are made up.

1. Choose one of the three sample policies, or open a new one.
2. Enter the effective date, or drag it along the timeline. Then change the vehicles, the drivers or the address. A sample's form can also be filled in from the customer's call.
3. Settle each conflict, by rewriting the later change or withdrawing it.
4. Check the price, by stretch of days and by charge. Then review the notice, issue it and print it.

There's no server. Policies, notices and half-filled forms are kept in the browser, until you press Start over. The page is written in Stet, whose pages are experimental, and it has only been tried in Chromium.

    stet run --watch    # serves it at http://127.0.0.1:8080, and needs Node 22.15 or later
    stet test           # runs the tests, some of them in Chromium
    stet prove          # proves the claims
    stet release        # writes the site to site/dist

## The rules that it keeps

These are **proved** of every notice that's issued. [promises.stet](site/src/rules/promises.stet) states the main ones, which are claimed by `Policy.issue`, the only way to amend a policy. The proofs cover calls that return, so they say nothing of a sum that's too large for 64 bits, which would panic.

- **Every day has exactly one set of terms.** A notice's stretches cover the year with no gap and no overlap, and each day has its stretch's terms. Those always have a vehicle, list no plate or name twice, and list every vehicle's main driver.
- **Days before the effective date never change,** in their terms or in their price. No stretch that ends before that date is charged again, and no refund takes the premium below what those days cost.
- **A later amendment is never silently dropped.** Each of its changes stays in the history and is in the notice's record. It's either as it was, or has the decision that the administrator made. A change that still fits is always kept, and nothing is issued while a conflict is open.
- **A change that's written for one vehicle never takes effect on another,** unless the administrator rewrote it, and then the notice's record has that decision. Each change in force finds the vehicle that it names on the policy, and leaves every other as it was. Telling whether two vehicles are the same is only tested, and a policy that was saved when only plates were compared is an exception, described below.
- **The adjustment is the new total premium minus the old one, to the cent.** The adjustment is added up from the stretches, and the totals from each day's price. Cutting a stretch in two never moves a cent, and each is priced within a cent of its exact share of the yearly rate.
- **The amendment's own changes go into the history as they were entered.**

One more is **checked on every call**: the notice that's issued is the one that was reviewed. If another tab has changed the form, nothing is issued.

These are **only tested**:

- What each kind of change does to the terms, when it counts as not fitting, and which rewrites are offered. It's proved that every rewrite on offer fits.
- That keeping a plate costs what a new plate would, given the same decisions. A generated test backdates both replacements into the same history.
- That a policy which was saved when only plates were compared keeps its terms. A generated test checks that against a model of that rule, and a page test opens a real save.
- The yearly rate for a set of terms, and the length of a policy's year.
- The table of charges. A generated test issues amendments in any order of dates, checks each notice against a day-by-day model, and checks that the charges come to the same totals.
- All that the page draws and says, the tidying of typed names and plates, and saving. Page tests read back the figures and measure the timeline.

## Vehicles and their plates

- Two vehicles are the same only if both the plate and the make and model match. Case and extra spaces in the make and model are ignored, and so are case, spaces and dashes in the plate.
- Two vehicles never share a plate on the same day.
- A replacement may keep the outgoing vehicle's plate. If the make and model match too, Replace refuses it, and says to tell the two apart, as by the year: "2024 Honda Civic".
- **The limit of this rule** is that the page only knows what's typed. If a vehicle is removed, and one is added with the same plate, make and model, they count as one, and later changes carry over with nothing raised. If the same vehicle is typed another way, such as "Civic" for "Honda Civic", it counts as another.
- A later change to a vehicle that has gone is raised, whichever vehicle has its plate now.
- If a later change brings in a vehicle whose plate another has by then, it's raised too. That other vehicle isn't offered the newcomer's cover or driver. So keeping a plate can call for a decision that a new plate wouldn't.
- A policy that was saved when only plates were compared keeps its notices, its terms and its premium. If one of its changes was made to another vehicle than it names, it's replayed as rewritten for that vehicle, and later notices name that one.

## Where the brief was silent

- A policy runs for one year. Any day in it can be the effective date, whatever today is.
- An amendment goes after any that's on file for the same day.
- A later change conflicts if its vehicle or driver has gone or is already there, or if it would leave the policy with no vehicle, or a vehicle with no driver. It also conflicts if it finds another cover, main driver or address than it was written for, since it would otherwise overwrite the backdated change unseen.
- A decision is asked for again if the form changes so that it no longer answers the conflict. Once it's issued, a rewritten change is replayed as rewritten, and a withdrawn one stays withdrawn.
- An issued notice is never edited. A mistake is put right by another amendment.
- A driver is known by their name, ignoring case, and keeps one age band while they're listed.
- Odd cents are spread over the year, so two stretches of the same length and rate can differ by a cent.

## The code

- site/src/rules/ has the rules, with no vars or views. Read terms, history, replay, stretches and policy, in that order. upgrade.stet reads the policies that were saved when only plates were compared.
- site/src/desk.stet has the page's state, wording.stet its sentences, and samples.stet the sample policies.
- site/src/views/ has the parts of the page, most with their own styles and tests.

The page uses Stet's look, data table, dialogs, tabs, toasts, tooltips and icons. It leaves out the combobox, since no list has more than a few options; extra/diff_view, which compares texts and not spans of days; and extra/undo, since each change on the form can be taken back by itself and a notice is final.
