# Notes

## Open questions
None.

## Rules that always hold
Who may do what:
- A visitor sees nothing of the lab, and nobody joins without a keeper's invitation.
- Everyone who is signed in sees every machine, setup, build and timing, and can add builds and timings.
- Only a keeper starts a new setup, or adds, edits or retires a machine.
- Only a keeper sees email addresses, invites people, gives roles or disables an account.
- Nobody records a timing, a build or a setup under someone else's account, and a withdrawn timing names the account that withdrew it.
- Only its author or a keeper withdraws or restores a timing. If someone other than its author withdrew it, only a keeper restores it, whenever that was and whatever has become of them.
- Only its author or a keeper edits a build. Once someone other than its author has recorded a timing for it, withdrawn or not, only a keeper renames it, even in case or spacing.
- An invitation belongs to whoever sent it last, if that's known. Disabling them, or making them a developer, withdraws it for good unless it has been accepted, even if it's expired or disabled.

The log:
- A timing is saved under the build and on the setup that its author last chose for it, even if a new setup starts while they type, and however they move through the browser's history. Both exist.
- A timing's setup, build, value and author never change, and it's never erased. A wrong one is withdrawn. So if a change to a machine is recorded late, the timings that were entered meanwhile have to be withdrawn and entered again.
- A withdrawn timing counts in no figure, chain, list of other setups or advice, and counts again once it's restored.
- A machine's setups are numbered 1, 2, 3, in the order that they were started.
- A setup stays with its machine, and is never erased. Only its description can be corrected.
- A person, a machine or a build is never given a name that another of its kind has, or one that's all spacing. Disabled and invited accounts hold their names too.

Comparisons:
- Timings from different setups are never compared directly, pooled or ranked, even those of one machine. Each ratio is of two medians from one setup.
- A build's figure on a setup, or its typical time there, is the median of everyone's timings of it there. It's always shown with its setup's name.
- A comparison finds a chain whenever there is one, and uses the one that comes first in this order:
  1. The fewest links.
  2. The most timings behind the chain's thinnest median. The counts behind its other medians play no part.
  3. Newer setups. Read the chains from the end of whichever compared build was added later. At the first link where their setups differ, the setup that was started later wins, on whatever machine.
  4. If the setups are the same throughout, read from that same end. At the first build that differs, the one added later wins.
- Swapping the builds gives the same chain, backward. It swaps Faster and Slower, and changes no other badge, disagreement or advice, even at an exact edge, which floating point may settle either way.
- The comparison that someone ends up with is of the builds that they chose last, however slow the replies are.
- A suggested measurement can be taken today, and taking it bridges the gap.
- Faster or Slower is never said unless every median in the chain has at least five timings and the range leaves out ×1.
- No range is narrower than its timings' rounding allows: each median's margin is at least half its step ÷ the median. Its step is the largest of 1, 0.1, 0.01 and 0.001 µs that divides every timing behind it, even the fastest and the slowest.
- Advice can be taken today, and taking it, with nothing else changed, makes that setup the comparison's only link, with at least five timings behind each median.
- The list of builds never shows a time for a build that the build's own screen doesn't show.

## Other rules
Names:
- Case and spacing make no difference to a name, so "Lab 1" and "lab1" are one. Characters that don't show count as spacing. Letters that only look alike, such as a Cyrillic "а", make different names.
- A name can be respelled, as can that of an invitation that's sent again. A withdrawn invitation frees its name.
- Those that an earlier release let share a name keep it until they're renamed, and then can't take it back. A timing for such a build has to give its name with that build's spacing. A build whose name is all spacing keeps it too, and its note can be edited.

Machines and builds:
- A retired machine gets no new setups, and isn't suggested for measurements. It can be put back in use.
- A setup that has been replaced or retired still takes timings, and they count. The form warns whoever enters them.
- The author of a build that they can't rename can still edit its note, and the dialog says why the name is fixed. If it becomes fixed while they type, a rename is refused with the reason, and what they typed stays. They can put the name back and save the note.
- A field for a build offers first the one whose name was typed.
- Cancel or Escape closes a form's dialog and drops what was typed. A click outside it does nothing.

Recording:
- There is one benchmark, so a timing doesn't say which test was run.
- A timing is above 0 and at most a billion microseconds, with up to three decimals. Up to 200 can be entered at once, and one that can't be read stops them all. There's no limit on how much one person records.
- A comma inside a number is refused, since "1,250" could mean three things.
- If more than one line has a number, a line with two is refused, whatever separates them. The message names the first such line, counting blank ones. Any other refusal of the timings comes first. Nothing is saved, what was typed stays, and no count or median is shown for it.
- Recording a timing under a new name adds that build. The form says so whenever no build has the name, even if that's because one was just renamed.
- Each tab keeps the build and the setup that were last chosen in its form, until it's closed or its person signs out. Only typing, selecting, or following a link that names one changes it, and so not a save, a reload, Back, Forward or Record in the navigation. A save keeps the note too.
- The form takes what a link names out of the address, so a copy of its address names no build and no setup.
- Where the form can't tell what was chosen last, it leaves that field empty and asks. That's if the browser couldn't store it, or if Back or Forward leads to a link that never loaded and names something else.
- Unsaved timings only go back in the form at the address where it was last shown. Elsewhere they're at most quoted in a notice, since the choice may have changed.

The log's screen:
- Withdrawing a timing that's already withdrawn changes nothing. So to keep an author from restoring what they withdrew, a keeper restores it and withdraws it again.
- An author gets no Restore button for a timing that only a keeper can restore.
- The log can't be sorted by value. A search has at most 600 characters, and the filters at most 4,096 bytes, which is some 400 builds.

How long a build takes:
- The median of an even number of timings is halfway between the middle two.
- A build's screen has a typical time for each setup where it has a timing that counts, with the newest setup first. Each says how many timings it rests on, gives the fastest and the slowest unless they're the same, and links to its machine.
- The list's "Typical time" is the first of those: the one from the setup that was started last, on whatever machine, in use or not. If several setups have one, it says how many. That column can't be sorted or searched.
- A build with no timing that counts says "Not measured yet" in both places.

Comparing:
- Until two builds are chosen, the newest is compared with the one before it.
- Each choice of a build, and Swap, applies to the pair as it was last chosen, even if its answer hasn't come. The fields change when the answer does.
- Up to three measurements are suggested: single ones first, and then those that give a shorter chain. On a setup that neither build is chained to, the suggestion is to measure both.

How sure a comparison is:
- A median of n timings has a margin once n is five or more. Sort them, and drop n/4, rounded down, from each end. The margin is 3 × (largest left − smallest left) ÷ median ÷ √n, unless its step calls for more, as above.
- A chain's margin M is the square root of the sum of its medians' squared margins, two for each link, and is at least 0.1%. Its range runs from ratio ÷ (1 + M) to ratio × (1 + M), ends included. Each link shows its range as a chain of one, or that it has too few timings.
- If the steps make M larger than it would be without them, a line under the chain's range, and under no other, says that rounded timings widen it.
- The badge is the first that fits, and is decided before the figures are rounded for the screen:
  1. "Too few timings", with no range, if any median in the chain has fewer than five.
  2. "Faster" or "Slower", if the range leaves out ×1.
  3. "No change", if M is at most 1%.
  4. "Too close to call".
- The sentence says "about the same time as" for No change, and for a difference that rounds to 0.0%. Only Faster and Slower color it.
- Under each link are the other setups that measured both its builds, in use or not, each with its ratio and any range. One disagrees if it and the link both have ranges, and those share no point. Those are marked and come first, and each group has the newest first. Five are shown at most, and the rest are counted.
- If any disagrees, "Another setup disagrees" stands beside the badge, and plays no part in the badge or the range.
- "Too few timings" and "Too close to call" come with advice. The goal is five timings for the former, and for the latter twice the count behind the chain's thinnest median.
- Of the setups that can be measured on today, the advice names the one that needs the fewest new timings to bring both compared builds up to the goal, and the newer on a tie. It says how many each needs, with the older build first, and leaves out one that needs none. If no machine is in use, it says so.
- Each build in the advice leads to the form, with that build and setup selected. A save leads back to the comparison, whose advice is worked out afresh. A count over 200 takes several saves.
- A link's dot plot has its ends labeled in µs, or its one value if they're the same. A wild timing is drawn as a ring beyond the end, and named below its build's dots. It still counts.
- To tell what's wild, take the least distance from the median of all the link's timings that takes in three quarters of them, rounded down, at least half of each build's, and one that differs from that median. A wild timing is over three times as far.
