# Comparing Like With Like

This web app tells a trading firm's developers whether one build of their software is faster than another. They type in how many microseconds each build takes on the lab's test machines, and the app compares the builds.

Any change to a machine, such as a new kernel, changes its timings too. So the lab's keeper starts a new *setup* whenever a machine changes, and the app never compares timings from different setups directly. Two builds that were measured on one setup make a *link*. If no setup measured both, the app looks for a *chain* of links, such as v1 against v2 on one setup and v2 against v3 on another. If there's no chain either, it calls that a *gap*, and says what to measure to bridge it.

## Compare two builds
You need Stet, and Node 22.15 or later. Start the server from this folder:

    ADMIN_EMAIL=you@example.com ADMIN_PASSWORD=choose-a-password stet run --watch

1. Open http://127.0.0.1:8081, and sign in as `you@example.com` with the password `choose-a-password`. You're the lab's first keeper.
2. Click **Machines**, and then **Add a machine**. Name it `osprey`, describe it as `Kernel 6.1, turbo off`, and click **Add machine**. Its first setup is called osprey #1.
3. Click **Record**. Type `v1` as the build, select the setup **osprey #1 (current)**, type the timings `12.4 12.6 12.5 12.7 12.3`, and click **Save timings**.
4. Change the build to `v2`, type the timings `11.2 11.4 11.3 11.1 11.5`, and click **Save timings** again.
5. Click **Compare**, which opens with the two newest builds.

The screen gives this answer:

    Faster
    v2 takes 9.6% less time than v1
    Likely between ×0.876 and ×0.933

The 9.6% compares the two medians, which are 12.5 µs and 11.3 µs. The range says how sure that is, and takes at least five timings behind each median. The badge only says Faster or Slower if the range leaves out ×1. If there are too few timings, or it's too close to call, the app says what to measure next. Below the answer are the chain, the timings behind it, and any other setups that measured the same builds, which are marked if they disagree.

The server keeps its data in the folder data/, so the lab is still there when you next start it.

## The other screens
- **Builds** shows how long each build takes on the newest setup that measured it. A build's own screen has its median on every such setup.
- **Log** lists every timing. A wrong one can be withdrawn there, and then it no longer counts.
- **Machines** is where a keeper starts a new setup, or retires a machine.
- **People** is where a keeper invites the others, since nobody can sign up. `stet run` prints each invitation in place of mailing it. There may be several keepers, with no role above theirs, and any of them can demote or disable another. That withdraws each invitation of theirs that hasn't been accepted.

## Limits
- The range is a rule of thumb, which can't see drift between days. In a simulation with 2% noise and five runs each, it still calls identical builds different about one time in 20.
- The range allows for timings having been rounded, and says so where that widens it. The step that they were rounded to is guessed from the values, so 10.000 counts as a whole number.
- Timings are typed or pasted one on each line, or all on one line. So several lines such as "1 250 µs" or "1. 12.4" are refused, but "1 250" on its own is still two timings.
- Invitations from before the app began saving their senders have no known sender, so they stay when that keeper is demoted or disabled. A keeper can withdraw one under People, and one that's sent again belongs to whoever sent it.

NOTES.md has the exact rules.

## What's proved, and what's tested
`stet prove --thorough` checks the proofs, which cover every input. `stet test --thorough --scripts` runs the tests, which try only some, and need Chromium and Python 3 too.

These rules are proved of every change that a person can make, and checked again at run time (src/rules.stet and src/state.stet):
- Only a keeper starts a setup or changes a machine.
- A setup is never erased, and only its description changes. A new one gets its machine's next number, and a retired machine gets none.
- A saved timing is never erased, and its setup, build, value and author never change. Its setup and its build exist.
- Nobody adds a timing, a build or a setup under someone else's account, and a withdrawal names the account that made it.
- Only its author or a keeper withdraws or restores a timing, or edits a build.
- Only a keeper restores a timing that someone other than its author withdrew, and withdrawing a timing again changes nothing.
- Only a keeper renames a build once someone other than its author has recorded a timing for it, withdrawn or not.
- A later setup or build gets a higher id, which is how the search tells that it's newer.
- A person, a machine or a build is never given another's name, or one that's all spacing. That doesn't cover accounts that an earlier release let share a name, which keep it. What counts as spacing, and which spellings are one name, is only tested.

This is proved of recording (src/timings.stet):
- One timing is saved for each value, on the setup that the form sent, for a build of the name that it sent. Reading the typed values is only tested.
- Readable values for a setup that exists aren't refused, unless the build's name is all spacing, or several builds from an earlier release have it.
- Its author or a keeper can withdraw a timing. A keeper can restore it, and so can an author who withdrew it themselves. That changes no other timing.

This is proved of invitations (src/people.stet):
- An invitation is saved with the keeper who sent it last.
- Disabling someone, or making them a developer, withdraws each open invitation that's saved as theirs. That step withdraws nobody else's. That the mailed link then never works is only tested.

This is proved of each answer to a comparison (src/comparisons.stet):
- It uses exactly the timings that aren't withdrawn, each under its own setup and build (src/gathering.stet).
- The function that takes a median gets it right (share/micros.stet). That the percentage, the ratios and the ranges are worked out from those medians is only tested.
- Its chain joins the two builds that were asked for. Each link's timings are all from one setup, and come with that setup's id and the builds' names.
- No other chain comes before it in NOTES.md's order, so it's a shortest one and ties fall as they should. It reports a gap only if there's no chain.
- Asking the other way round gives the same chain, backward.
- The search always ends, and never panics, given enough memory.
- A gap gets one to three suggestions if any machine with a setup is in use. Each is on such a machine's latest setup.
- Taking a suggestion gives a chain no longer than it promised, if nothing is withdrawn meanwhile (src/bridges.stet).

This is proved of how sure a comparison is (src/margins.stet, src/other_setups.stet and src/advice.stet):
- The badge is Too few timings, with no range, exactly when some median rests on fewer than five. It's only Faster if the range ends below ×1, and only Slower if it starts above. Working out the range, and that Faster, Slower or No change is said whenever it fits, are only tested.
- The function that finds a median's step gives the largest of 1, 0.1, 0.01 and 0.001 µs that divides all its timings (share/micros.stet). That no range is narrower than the steps allow, and when the page says so, are only tested.
- Swapping the builds swaps Faster and Slower, and changes no other badge, disagreement or advice, even at an edge that floating point has to settle.
- Under a link are the other setups that measured both its builds: first those marked as disagreeing, and then the newest. Up to five are listed, and the rest are counted.
- A setup is only marked as disagreeing if its range and the link's don't overlap. That every such setup is marked is only tested.
- Too few timings and Too close to call come with advice, and no other badge does. It only says that no machine is in use if there's no setup to measure on.
- Otherwise it names the setup in use that needs the fewest new timings, the newer on a tie, and how many each build needs. NOTES.md says how many are enough.
- Taking the advice, with nothing else changed, makes that setup the only link, with at least five timings behind each median.

This is proved of each answer about how long a build takes (src/typical_times.stet):
- A build has one typical time for each setup where it has a timing that isn't withdrawn, and no other, with the newest setup first.
- Its median, count, fastest and slowest are of exactly that build's timings on that setup that aren't withdrawn. So a restored one counts again, and setups are never pooled.
- The list has the same time and setup as the top of the build's own screen, and has no time only if that screen has none. That it lists every build under its own name, and that both screens get an answer, are only tested.

The proofs have these limits:
- They take Stet's store and its sign-in on trust. Apart from the search's, they say nothing of a call that panics. None says anything of a call that runs out of memory or time.
- The rules are about this release's changes. Of older rows, a start only checks that each setup's machine exists, and each timing's setup and build, and that no two names differ only in case.
- They cover what the server saves and answers. Of the page, they cover only the function that takes a median, and not what a form sends.
- A suggestion or advice only does what's promised if its timings reach the build that it meant. The form sends a name, so a rename meanwhile can send them to another build. That they otherwise arrive is only tested.

The rest is only tested:
- The form sends the build and the setup that it shows, and those are the ones that were last chosen, through any links, Back, Forward and reloads. Drawn walks through the history check that (src/record_form.tests).
- A comparison ends as the pair that was chosen last, however slow each reply is.
- Tests read back what the page shows, including a setup's label and status, the builds that a field offers, the log's search and filters, which timings a plot calls wild, and that a comparison, a build's screen and the list of builds fit a phone.
- Every read of the lab answers with 240,000 timings that have the longest notes, and no query of the log takes much longer than a plain one (test/large_lab.py). The typical times are also timed there, with 2,000 builds.
- A keeper who has sent 100,000 invitations, which is all that the store takes from one person in a day, can still be disabled (slow/many_invitations.py, which the gate doesn't run). They're withdrawn in one change, so several times as many wouldn't fit in its memory, and it would be refused.
- A free name is accepted, a withdrawn invitation frees its name, and a keeper who's added at a start gets the first free one.
- Data from before people's names had to differ opens, and the new rules apply to its withdrawals and timings (src/upgrade.tests).
- A comparison of two known builds gets an answer, and valid changes to machines, setups and builds are accepted. Generated histories are checked against a plain model, which has the ranges, badges, other setups, advice and typical times too (src/histories.tests).
- A suggestion's chain is no shorter than promised, it has no needless measurement, and the best ones are those offered.
- Dividing medians, multiplying the ratios and working out margins are done in floating point, and checked against worked examples and the model. A difference that's exactly halfway, such as 0.05%, may be rounded either way.
- Tests check who may see what, and how accounts work. A scene is played with and without a secret, to see that outsiders learn nothing of timings, nor developers of email addresses.
- Tests make calls at the same time, and crash the server. The races try a sample of the orders that tasks can run in.

## Reading the code
The server is in src/, the page is in site/, and share/ has what both use. Start at src/state.stet, which has the data, and src/rules.stet, which has each table's rules. Then follow a comparison from src/comparisons.stet:
- src/gathering.stet groups the timings that count by build and setup.
- src/chains.stet searches for the chain, and src/chain_order.stet says which one it has to find.
- src/margins.stet works out how sure that is.
- src/answers.stet has the answer's types, and src/answer_spec.stet says what makes one right.

The page uses Stet's look, data tables, combobox, dialogs, menus, toasts, tooltips and icons. The chain and the dot plots are drawn by hand, since there's no part for charts. A build's typical times are cards and not a data table, since most builds have only a few, and they mustn't be ranked. They all fit the screen, so zoomable is left out. So are tabs, as each screen has an address, and shortcuts and MultiSelect, as there are few commands and each field takes one choice. The record form keeps its build and setup in the tab's storage (site/src/record_choice.stet), and not with drafts.Autosave, whose draft ends at a save.

## Putting it online
For a hosting service, run `stet release --verify --target x86_64-linux-gnu` and then `stet deploy docker`, which adds a Dockerfile and out/backup. Ship everything in out/, and give it these settings. `stet doc DEPLOY BACKUPS` has the rest.
- HOST=0.0.0.0 serves other machines, and PORT is 8080 by default. HOSTS lists the names that people call it by, separated by commas, such as notes.example.com or a router's nas.lan or nas.fritz.box. The server refuses any other, apart from an address or a local name such as localhost.
- STET_BEHIND_PROXY=https says that a proxy in front of it handles TLS. With no proxy, as on a local network, set it to `none`. Passwords and cookies then travel unencrypted.
- DATA is the folder that it saves in, which has to be on a disk that lasts. After the first start, set DATA_THERE=1, so that it won't start empty if that disk is missing. Back it up with `out/backup --from FOLDER --to NEW_FOLDER`, and never with cp.
- ADMIN_EMAIL and ADMIN_PASSWORD add a keeper, called "Lab keeper", or else the first that's free of "Lab keeper 2", "Lab keeper 3" and so on. Use an address that's yours, since its mail can reset the password. If no keeper can sign in, a new address adds another.
- SMTP is the mail relay's HOST:PORT, and SMTP_LOGIN is user:password@HOST if it needs a login. MAIL_FROM is the sender's address, and SITE_URL is where a mail's links lead.

Once someone has been invited, a release that didn't save invitations' senders won't start on the data unless it's told to drop them. `stet doc STORE-MIGRATIONS.back` says how.
