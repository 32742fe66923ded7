# Reviews

## 2027-01-09, of bbae160
One bug was found, in the record form. None was found in comparisons or typical times.

### Bug: going back can move typed timings to a setup that their author didn't select
Seen with the built server, in Chromium.

**Input.** The keeper adds the machines osprey and then heron, both described as "As delivered". Ann records 10 for v1 and 20 for v2, on heron #1. Then she does this:
1. She compares v1 with v2, and follows the advice's "Record v2". The form opens with heron #1 selected.
2. She selects osprey #1.
3. She clicks Record in the navigation.
4. She selects heron #1, and types 21.
5. She presses Back. The form still has v2, heron #1 and 21.
6. She reloads, or presses Back and then Forward.
7. She clicks Save timings.

**The right answer** is 21 on heron #1, which she selected last. SPEC.md says that "a timing always stays with the setup its author selected", and NOTES.md that "only the person changes its setup, and Back or Forward never does".

**What it did.** After step 6 the form has v2 and 21 again, but with osprey #1 selected, and no notice. Step 7 saves 21 on osprey #1, where it counts in that setup's median. Opening the Log and pressing Back, in place of step 6, does the same.

If the machines' descriptions differ, the setup still changes to osprey #1, but the 21 is quoted in a notice and has to be typed again. The notice doesn't mention the setup. The shortest case works with any descriptions: open /record, select heron #1, click Record, select osprey #1, press Back and reload. The form then has heron #1 and no notice, and the next timing is saved there.

### For the owner to decide
These are gaps that README.md or NOTES.md names or allows. Each was tried, and could hurt someone.
- **Timings follow a build's name, and not the build.** Ann follows "Record v1" and types 31 32. The keeper renames v1 to v1-old, and then v2 to v1. Her form warns of a new build only between the two renames, and then saves her timings under what was v2. Should a form that was opened for a build stay with that build?
- **Rounded timings look certain.** 10 10 10 10 11 against 10 11 11 11 11 gives "Slower", 10.0%, "Likely between ×1.099 and ×1.101", though both builds gave both values. Should the range allow for how coarsely the timings were typed?
- **An invitation from before senders were saved outlasts its sender.** It can still be accepted once they've been disabled, as src/upgrade.tests shows. Should those be withdrawn, or marked under People?
- **One timing on a newer setup takes over a build's time in the list.** It hides the median of any number of timings on an older one, and the list doesn't say how many it rests on. This bears on the open question in NOTES.md.

### What was tried
- A random lab of 24 builds and 21 setups, with withdrawals. Some 200 screens were read in Chromium, and their chains, badges, ranges and typical times all matched a separate model.
- Typed timings at each limit, with units, commas, exponents and odd spacing. Builds' names that have an address's punctuation, markup or emoji. Bad addresses.
- The record form through reloads, Back and Forward, a new setup or a retirement while typing, a slow save, and a reply that was lost for 50 seconds.
- Visitors, a developer calling a keeper's exports, a disabled keeper's session and invitations, 40 saves at once, a repeated save, and restarts after a kill and with other ADMIN_EMAILs.
- Ten screens at 390, 768 and 1,280 pixels, with long names and notes. None scrolled sideways.
- 2,000 builds and 200,000 timings, each screen loaded afresh. The list took 0.3 to 0.7 s, or 0.7 to 1.3 s with the longest notes and 1,000 machines, and a build's screen 0.2 to 0.4 s. A comparison took 6 s to draw 100,000 dots, and 8 s for a chain across those machines.
- Not tried: a damaged store, a real mail relay, and a keeper with more than a few invitations.

## 2027-01-09, of 038987e
This looked where the review above didn't. The code is the same, so that one's bug is still open. Two more were found, both with the built server, in Chromium.

### Bug: the record form goes back to an earlier build, and the next timings are saved there
**Input.** The lab has the machine heron, and the builds v1 and v2. Ann does this:
1. On v2's screen she clicks Record timings, selects heron #1, types 21 and saves.
2. She changes the build to v1, types 22 and saves. The form keeps v1 and heron #1.
3. She opens the Log to check it, and presses Back.
4. She types 23, her next run of v1, and saves.

**The right answer** is 23 for v1. NOTES.md says that "after a save, the form keeps its build, its setup and its note".

**What it did.** After step 3 the form still has heron #1, but its build is v2 again, with no notice. Step 4 saves 23 for v2, where it counts in that build's median. A reload in place of step 3 does the same, and so does a new build's name in step 2.

Timings that are already typed can move too. Open /record?build=v2&setup=N, with heron #1's id for N. Change the build to v3 and save 21. Type 22, change the build to v1, open the Log and press Back. The form has 22 again, but under v2, and Save stores it there. A notice quotes “v1” as text that may not have been saved.

### Bug: on a slow connection, choosing the candidate undoes the baseline that was just chosen
**Input.** v1, v2, v3 and v4 have the timings 10, 20, 30 and 40 on one setup, so Compare opens with v3 and v4. Replies take 2 seconds. Choose v1 as the baseline, and then v2 as the candidate, before the first answer has come.

**The right answer** is "v2 takes 100.0% more time than v1", which those two choices give on a fast connection.

**What it did.** The baseline goes back to v3, with no notice, and it says "v2 takes 33.3% less time than v3". That's true of the builds that it names, and nothing is saved, so this is the lesser bug.

### For the owner to decide
Each was tried. README.md or NOTES.md allows it, or leaves it open.
- **Pasted text can give timings that nobody measured.** The lines "1 250 µs", "1 260 µs" and "1 270 µs" are saved as six timings, with a median of 125.5 µs. The numbered lines "1. 12.4", "2. 12.6" and "3. 12.5" are six too, with a median of 7.7 µs. Only the count and the median under the field give it away. Should those be refused, as "1,250" is?
- **Spacing can join two different builds.** If there's a build "4.1 12", a timing for "4.11 2" is saved under it. The form gives no warning, and then says "Recorded for 4.11 2." Should it name the build that it will use?
- **The log can't pick out one setup.** It has no filter for that, and a search for "osprey #1" also finds #10, #11 and #12. A keeper who's withdrawing timings after a late change has to tell them apart by eye. A search for a time, such as 12.5, doesn't look at the times.
- **Over a quarter of a link's timings can be called wild.** With 100 100.1 100.2 100.3 105 against 100 100.1 100.2 105 105, three of the ten are "Off the scale". NOTES.md's distance "takes in three quarters of them", which would leave none wild here. It only fits if 7.5 is rounded down, which NOTES.md doesn't say.
- **A very small ratio is shown as zero.** About 2 µs against 5,000 µs gives "100.0% less time", and "Likely between ×0.000 and ×0.000".

### What was tried
- Some 2,000 random steps through the record form, which led to the first bug. Also two tabs, a closed tab, typing before the script has come, and a session that ends under the form.
- Two keepers starting a setup at once, correcting one while another starts, and editing a build while it's renamed.
- The log's and the builds' searches, filters, sorting and pages, a double click on Withdraw, and another time zone.
- Mail through an SMTP relay on this machine, without TLS or a login: odd addresses, one that's refused among good ones, and a kill while the relay hung. The rest arrived, apart from a withdrawn invitation, and é@example.com, which needs a relay with SMTPUTF8.
- Invitations and reset links for people who are disabled meanwhile, inviting an existing member, and accepting in a browser where someone else is signed in.
- A store that's cut short, emptied, missing a file or has a flipped bit, and two servers on one folder. It either kept every timing or refused to start, except when it was cut in half after a kill. Then it started with 57 of 150 timings, and its log said that it had been torn.
- 100,000 invitations. People opened in 2.3 s, and disabling their sender from there took 5 s.
- 200,000 timings, each saved by itself with its own note, on 2,000 builds and 400 setups. A search took 0.4 s, and a chain of 400 links 3 s to show. Saves stayed under 10 ms with seven other tabs following them.
- Not tried: a full disk, restoring a backup, a proxy, and browsers other than Chromium.
