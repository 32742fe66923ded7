# Comparing Like With Like

A speed test log for a trading firm's lab. Developers type in how many microseconds each build takes, and a keeper starts a new setup whenever a machine changes. Two builds are compared on a setup that measured both, or by chaining ratios through builds measured in common. The app shows the chain, or suggests a measurement that would bridge the gap. NOTES.md has the rules.

A comparison also says how sure it is. With five timings behind each median it gives a likely range, and it only says Faster or Slower if that leaves out ×1. It points out other setups that disagree, and says what to measure if there are too few timings or it's too close to call. The range is a rule of thumb, which can't see noise that's rounded away or drift between days. In a simulation with 2% noise and five runs each, it still calls identical builds different about one time in 20.

A build's screen shows how long it takes: its median on each setup that measured it. The list of builds shows the one from the newest of those setups, and names it.

    ADMIN_EMAIL=you@example.com ADMIN_PASSWORD=choose-a-password stet run --watch

Open http://127.0.0.1:8081, and sign in with those as the first keeper. Then add a machine, and invite the developers under People. `stet run` prints each invitation in place of mailing it. It needs Node 22.15 or later, and the tests need Chromium and Python 3 too. Any keeper can demote or disable another, which withdraws each invitation of theirs that hasn't been accepted. Invitations from before the app began saving their senders have no known sender, so they stay. A keeper can withdraw one under People, and one that's sent again belongs to whoever sent it.

Start reading at src/state.stet, which has the data and its rules, and src/chains.stet, which has the search. src/chain_order.stet says which chain it has to find, and src/margins.stet how sure that is. The page is in site/, and share/ has what both sides use.

## What's proved, and what's tested
Proved for every mutation, and checked again at run time (src/state.stet):
- Only a keeper starts a setup or changes a machine.
- A setup is never erased, and only its description changes. A new one gets its machine's next number, and a retired machine gets none.
- A saved timing is never erased, and its setup, build, value and author never change. Its setup and its build exist.
- Nobody adds a timing, a build or a setup under someone else's account, and a withdrawal names the account that made it.
- Only its author or a keeper changes a timing or a build.
- Only a keeper restores a timing that someone other than its author withdrew, and withdrawing a timing again changes nothing.
- Only a keeper renames a build that someone other than its author has a timing for, withdrawn or not.
- A later setup or build gets a higher id, which is how the search tells that it's newer.
- A person, a machine or a build is never given another's name, or one that's all spacing. That doesn't cover accounts that an earlier release let share a name, which keep it. What counts as spacing, and which spellings are one name, is only tested.

Proved of recording (src/timings.stet):
- One timing is saved for each value, on the setup that the request selected, for a build of the name that it gave. Reading the typed values is only tested.
- Readable values for a setup that exists aren't refused, unless the build's name is all spacing, or several builds from an earlier release have it.
- Its author or a keeper can withdraw a timing. A keeper can restore it, and so can an author who withdrew it themselves. That changes no other timing.

Proved of invitations (src/people.stet):
- An invitation is saved with the keeper who sent it last.
- Disabling someone, or making them a developer, goes through every invitation of theirs, and has Stet's accounts withdraw each one that they report as open. It withdraws nobody else's. That this ends the link for good is only tested.

Proved of each answer to a comparison, starting from the saved rows (src/comparisons.stet):
- It uses exactly the timings that aren't withdrawn, each under its own setup and build.
- A build's figure on a setup is the median of those timings (share/micros.stet).
- Its chain joins the two builds that were asked for. Each link has its two medians from one setup, and comes with that setup's id and its builds' names.
- No other chain comes before it in NOTES.md's order, so it's a shortest one and ties fall as they should. It reports a gap only if there's no chain.
- Asking the other way round gives the same chain, backward.
- The search always ends, and never panics, given enough memory.
- A gap gets one to three suggestions if any machine with a setup is in use. Each is on such a machine's latest setup.
- Taking a suggestion gives a chain no longer than it promised, if nothing is withdrawn meanwhile (src/bridges.stet). That's for its builds by id. The form sends a name, and that this leads to the same build is only tested, and needs it not to be renamed.

Proved of how sure it is (src/margins.stet, src/other_setups.stet and src/advice.stet):
- The badge is Too few timings, with no range, just if some median has fewer than five. It's only Faster if the range ends below ×1, and only Slower if it starts above. Working out the range, and that Faster, Slower or No change is said whenever it fits, are only tested.
- Swapping the builds swaps Faster and Slower, and changes no other badge, disagreement or advice, even at an edge that floating point has to settle.
- A link's other setups are just those that measured both its builds, with the marked ones first and then the newest. The first five are sent, and the rest are counted. One is only marked if it and the link have ranges that share no point. That each such setup is marked, and the ratios and ranges in the list, are only tested.
- There's advice just for Too few timings and Too close to call, and it says that no machine is in use only if no setup can be measured on. Otherwise it's for the setup in use that needs the fewest timings to reach the goal, the newer on a tie, and has each build's count there.
- Taking the advice, with nothing else changed, makes that setup the only link, with at least five timings behind each median. As with a suggestion, that's for its builds by id.

Proved of each answer about how long a build takes (src/typical_times.stet):
- A build has one typical time for each setup where it has a timing that isn't withdrawn, and no other, with the newest setup first.
- Its median, count, fastest and slowest are of exactly that build's timings on that setup that aren't withdrawn. So a restored one counts again, and setups are never pooled.
- A build's time in the list is the first of those, under the same setup's name, and it has none just if there are none. That the list has every build, and that both get an answer, are only tested.

Where the proofs stop:
- They take Stet's store and its sign-in on trust. Apart from the search's, they say nothing of a call that panics. None says anything of a call that runs out of memory or time.
- The rules are about this release's changes. Of older rows, a start only checks that each setup's machine exists, and each timing's setup and build, and that no two names differ only in case.
- They end at the server's exports, and at the function that the page takes a median with.

Only tested:
- The form sends the setup that's selected, and keeps it through Back, Forward and a reload.
- Everything that the page shows, including a setup's label and status, the builds that a field offers, the log's search and filters, which timings a plot calls wild, and that a comparison, a build's screen and the list of builds fit a phone.
- Every read of the lab answers with 240,000 timings that have the longest notes, and no query of the log takes much longer than a plain one (test/large_lab.py). The typical times are also timed there, with 2,000 builds.
- A keeper who has sent 100,000 invitations, which is all that the store takes from one person in a day, can still be disabled (slow/many_invitations.py, which the gate doesn't run). They're withdrawn in one change, so several times as many wouldn't fit in its memory, and it would be refused.
- A free name is accepted, a withdrawn invitation frees its name, and a keeper who's added at a start gets the first free one.
- Data from before people's names had to differ opens, and the new rules apply to its withdrawals and timings (src/upgrade.tests).
- A comparison of two known builds gets an answer, and valid changes to machines, setups and builds are accepted. Generated histories are checked against a plain model, which has the ranges, badges, other setups, advice and typical times too (src/histories.tests).
- A suggestion's chain is no shorter than promised, it has no needless measurement, and the best ones are those offered.
- Dividing medians, multiplying the ratios and working out margins, which is in floating point. A difference that's exactly halfway, such as 0.05%, may be rounded either way.
- Who may see what, and the accounts. A scene is played with and without a secret, to see that outsiders learn nothing of timings, nor developers of email addresses.
- Calls at the same time, and crashes. The races try a sample of the orders that tasks can run in.

## The page's parts
It uses Stet's look, data tables, combobox, dialogs, menus, toasts, tooltips and icons. The chain and the dot plots are drawn by hand, since there's no part for charts. A build's typical times are cards and not a data table, since most builds have only a few, and they mustn't be ranked. They all fit the screen, so zoomable is left out. So are tabs, as each screen has an address, and shortcuts and MultiSelect, as there are few commands and each field takes one choice.

## Putting it online
For a hosting service, run `stet release --verify --target x86_64-linux-gnu` and then `stet deploy docker`, which adds a Dockerfile and out/backup. Ship everything in out/, and give it these settings. `stet doc DEPLOY BACKUPS` has the rest.
- HOST=0.0.0.0 serves other machines, and PORT is 8080 by default. HOSTS lists the names that people call it by, separated by commas, such as notes.example.com or a router's nas.lan or nas.fritz.box. The server refuses any other, apart from an address or a local name such as localhost.
- STET_BEHIND_PROXY=https says that a proxy in front of it handles TLS. With no proxy, as on a local network, set it to `none`. Passwords and cookies then travel unencrypted.
- DATA is the folder that it saves in, which has to be on a disk that lasts. After the first start, set DATA_THERE=1, so that it won't start empty if that disk is missing. Back it up with `out/backup --from FOLDER --to NEW_FOLDER`, and never with cp.
- ADMIN_EMAIL and ADMIN_PASSWORD add a keeper, called "Lab keeper", or "Lab keeper 2" and so on if that's taken. Use an address that's yours, since its mail can reset the password. If no keeper can sign in, a new address adds another.
- SMTP is the mail relay's HOST:PORT, and SMTP_LOGIN is user:password@HOST if it needs a login. MAIL_FROM is the sender's address, and SITE_URL is where a mail's links lead.

Once someone has been invited, a release that didn't save invitations' senders won't start on the data unless it's told to drop them. `stet doc STORE-MIGRATIONS.back` says how.
