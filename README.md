# Comparing Like With Like

A speed test log for a trading firm's lab. Developers type in how many microseconds each build takes, and a keeper starts a new setup whenever a machine changes. Two builds are compared on a setup that measured both, or by chaining ratios through builds measured in common. The app shows the chain, or suggests a measurement that would bridge the gap. NOTES.md has the rules.

    ADMIN_EMAIL=you@example.com ADMIN_PASSWORD=choose-a-password stet run --watch

Open http://127.0.0.1:8081, and sign in with those as the first keeper. Then add a machine, and invite the developers under People. `stet run` prints each invitation in place of mailing it. It needs Node 22.15 or later, and `stet test` needs Chromium too. Any keeper can demote or disable another.

Start reading at src/state.stet, which has the data and its rules, and src/chains.stet, which has the search. src/chain_order.stet says which chain it has to find. The page is in site/, and share/ has what both sides use.

## What's proved, and what's tested
Proved for every mutation:
- Only a keeper starts a setup or changes a machine.
- A saved timing is never erased, and its setup, build, value and author never change.
- Nobody adds a timing, a build or a setup in someone else's name. Only its author or a keeper changes a timing or a build.

Proved of the search's answer in any lab, given the timings that count:
- Its chain joins the two builds, and each link has its two medians from one setup.
- No other chain comes before it in NOTES.md's order, so it's a shortest one and ties fall as they should. It reports a gap only if there's no chain.
- Asking the other way round gives the same chain, backward.

Only tested:
- A timing is first saved with the setup that was selected.
- The search always ends with an answer, and a suggestion bridges its gap. These are tried on generated labs, the first against a slow model.
- A later setup or build gets a higher id, which is how the search tells that it's newer.
- Medians, gathering the timings that count, and multiplying the ratios, which is in floating point.
- Who may see what, the accounts, and everything that the page shows.

## The page's parts
It uses Stet's look, data tables, combobox, dialogs, menus, toasts, tooltips and icons. The chain and the dot plots are drawn by hand, since there's no part for charts. They fit the screen, so zoomable is left out. So are tabs, as each screen has an address, and shortcuts and MultiSelect, as there are few commands and each field takes one choice.

## Putting it online
For a hosting service, run `stet release --verify --target x86_64-linux-gnu` and then `stet deploy docker`, which adds a Dockerfile and out/backup. Ship everything in out/, and give it these settings. `stet doc DEPLOY BACKUPS` has the rest.
- HOST=0.0.0.0 serves other machines, and PORT is 8080 by default. HOSTS lists the names that people call it by, separated by commas, such as notes.example.com or a router's nas.lan or nas.fritz.box. The server refuses any other, apart from an address or a local name such as localhost.
- STET_BEHIND_PROXY=https says that a proxy in front of it handles TLS. With no proxy, as on a local network, set it to `none`. Passwords and cookies then travel unencrypted.
- DATA is the folder that it saves in, which has to be on a disk that lasts. After the first start, set DATA_THERE=1, so that it won't start empty if that disk is missing. Back it up with `out/backup --from FOLDER --to NEW_FOLDER`, and never with cp.
- ADMIN_EMAIL and ADMIN_PASSWORD add a keeper. Use an address that's yours, since its mail can reset the password. If no keeper can sign in, a new address adds another.
- SMTP is the mail relay's HOST:PORT, and SMTP_LOGIN is user:password@HOST if it needs a login. MAIL_FROM is the sender's address, and SITE_URL is where a mail's links lead.
