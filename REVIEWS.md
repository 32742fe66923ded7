# Reviews

## 2027-01-09, of bbae160
One bug was found, in the record form. None was found in comparisons or typical times.

### Bug: going back can move typed timings to a setup that their author didn't select
Seen with the built server, in Chromium.

**Input.** The keeper adds the machines osprey and then heron, both described as "As delivered". Ann records 10 for v1 and 20 for v2, on heron #1. Then she does this:
1. She compares v1 with v2, and follows the advice's "Record v2". The form opens with heron #1 selected.
2. She selects osprey #1.
3. She clicks Record in the navigation.
4. She selects heron #1, and types 21.
5. She presses Back. The form still has v2, heron #1 and 21.
6. She reloads, or presses Back and then Forward.
7. She clicks Save timings.

**The right answer** is 21 on heron #1, which she selected last. SPEC.md says that "a timing always stays with the setup its author selected", and NOTES.md that "only the person changes its setup, and Back or Forward never does".

**What it did.** After step 6 the form has v2 and 21 again, but with osprey #1 selected, and no notice. Step 7 saves 21 on osprey #1, where it counts in that setup's median. Opening the Log and pressing Back, in place of step 6, does the same.

If the machines' descriptions differ, the setup still changes to osprey #1, but the 21 is quoted in a notice and has to be typed again. The notice doesn't mention the setup. The shortest case works with any descriptions: open /record, select heron #1, click Record, select osprey #1, press Back and reload. The form then has heron #1 and no notice, and the next timing is saved there.

### For the owner to decide
These are gaps that README.md or NOTES.md names or allows. Each was tried, and could hurt someone.
- **Timings follow a build's name, and not the build.** Ann follows "Record v1" and types 31 32. The keeper renames v1 to v1-old, and then v2 to v1. Her form warns of a new build only between the two renames, and then saves her timings under what was v2. Should a form that was opened for a build stay with that build?
- **Rounded timings look certain.** 10 10 10 10 11 against 10 11 11 11 11 gives "Slower", 10.0%, "Likely between ×1.099 and ×1.101", though both builds gave both values. Should the range allow for how coarsely the timings were typed?
- **An invitation from before senders were saved outlasts its sender.** It can still be accepted once they've been disabled, as src/upgrade.tests shows. Should those be withdrawn, or marked under People?
- **One timing on a newer setup takes over a build's time in the list.** It hides the median of any number of timings on an older one, and the list doesn't say how many it rests on. This bears on the open question in NOTES.md.

### What was tried
- A random lab of 24 builds and 21 setups, with withdrawals. Some 200 screens were read in Chromium, and their chains, badges, ranges and typical times all matched a separate model.
- Typed timings at each limit, with units, commas, exponents and odd spacing. Builds' names that have an address's punctuation, markup or emoji. Bad addresses.
- The record form through reloads, Back and Forward, a new setup or a retirement while typing, a slow save, and a reply that was lost for 50 seconds.
- Visitors, a developer calling a keeper's exports, a disabled keeper's session and invitations, 40 saves at once, a repeated save, and restarts after a kill and with other ADMIN_EMAILs.
- Ten screens at 390, 768 and 1,280 pixels, with long names and notes. None scrolled sideways.
- 2,000 builds and 200,000 timings, each screen loaded afresh. The list took 0.3 to 0.7 s, or 0.7 to 1.3 s with the longest notes and 1,000 machines, and a build's screen 0.2 to 0.4 s. A comparison took 6 s to draw 100,000 dots, and 8 s for a chain across those machines.
- Not tried: a damaged store, a real mail relay, and a keeper with more than a few invitations.
