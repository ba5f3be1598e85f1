# Reviews

## 2027-01-09, at 2844cc9

Five bugs were found, and the program wasn't changed. All were seen in the built page, in Chromium.

**What was tried**

- Sixty random logs, under 300 picks of version and dates, against a separate model of rules 1 to 6 and 8. They had ties, pauses on each threshold and attempts across midnight, but no slips or half words. The totals, the outcomes and the three lists all agreed.
- Dates typed with real keys, erased, undone with Back, and given in odd links. Phone widths, two tabs, and a saved visit through dates, loading, a reload and forgetting. The visit was kept.
- Files with a byte-order mark, semicolons, CR endings, UTF-16, stray quotes, odd times and other scripts, and a log pasted in twice.
- A real month, 500 versions, 50,000 error codes, a bot's 20,000 searches, and long pasted queries.

### Bugs, worst first

Unless it says otherwise, each visitor is a different one, and a click is their last row.

**1. A long query that two visitors pasted breaks the page, and a reload doesn't mend it.**

- *Input.* The pages `page,title,text` and `/err,Errors,error errors file files line lines module modules package packages`. In an otherwise ordinary log, two visitors search for the same 15 KB stack trace, and get nothing. It's `Error: file package/moduleN.py line N in module` for N from 0 to 299, joined by spaces.
- *Right answer.* The log loads in a moment, as it does in 0.3 s if only one visitor pasted a longer trace. The format sets no limit on a query. At worst, the files are refused and nothing changes.
- *What happened.* The page froze for 28 s and said “Something went wrong.” (“RangeError: Map maximum size exceeded”). It was left with the made-up month's heading, the new log's count of rows, and no flow. The log had been kept, so **each reload froze for 25 s and then showed only “Something went wrong.”, with no “Forget my log” or “Load my log”.** Nothing on the page gets the dashboard or the saved visits back. A 5 KB trace took 3 s to load, and a 10 KB one 13 s. With Python's reference manual as the pages, 24 KB of its prose gave the same error.

**2. Half a word that found a page is credited to an unrelated word, which hides a subject and makes a false synonym.**

- *Input.* The pages `page,title` and `/roles,Roles`, with no `text`, which is optional. Ten visitors search “terraform” and get nothing. Three search “permissions” and get nothing, search “te” ten seconds later, get /roles and click it.
- *Right answer.* “terraform” is a subject with 10 visitors. Rule 7 says that a search that found a page is read as words that would find it, and the log shows that “terraform” finds nothing.
- *What happened.* There was no subject. The page proposed “permissions → terraform. Leads to Roles.”, and copied `permissions => permissions, terraform`. The subject also goes if the three search only “te”. It stays once the page has the text “team”.

**3. A word that only looks like a plural is replaced by a different word.**

- *Input.* A page /tls whose text is “Serve https and redirect http”. Three visitors search “ssl” and get nothing, search “https” ten seconds later, get /tls and click it.
- *Right answer.* The synonym ssl → https. Rule 7 corrects a word in the docs only if it's a plural, and “https” isn't one.
- *What happened.* The page proposed ssl → **http**, which nobody typed, and copied `ssl => ssl, http`. Likewise, with pages titled “HTTP” and “IO” whose text has “https” and “iOS”, five visitors who gave up on “https” and five who gave up on “ios” made no subject.

**4. A version number is turned into another number.**

- *Input.* One page, whose text is “Kept for 30 days or 12 months”. Three visitors search “upgrade to 3.0” and three “tls 1.2”, and all get nothing.
- *Right answer.* Subjects that keep 3.0 and 1.2 apart from 30 and 12. Rule 7 says that a digit is never corrected.
- *What happened.* The subjects were “upgrade 30” and “tls 12”.

**5. Typing a date that doesn't exist moves the range to a day that nobody asked for.**

- *Input.* Open the first made-up month with `?to=2026-11-15`. Click To's month, type 11312026 (in a US browser), and click elsewhere.
- *Right answer.* The field is marked and the range stays as it was, with 1,614 searches, as README.md says of a date that's left unfinished.
- *What happened.* The field showed 11/31/2026 and was marked as invalid, but the range became `to=2026-11-03`, with 249 searches. The headings do name that day.

### Gaps that could hurt a user, for the owner to decide

README.md names or implies each of these, and each was tried.

- **A range can count searches from weeks away.** The ticket counts only those made on its days. Three visitors open a page from an empty box on the 4th and come straight back, then search “terraform” on the 20th and open nothing. From the 20th has 6 searches and 3 “Looked, then gave up”, and up to the 4th has nothing. The page's note speaks only of running past midnight. README.md's open question covers this.
- **Whole words can be “Stopped typing”, however many try them.** Twenty visitors who get nothing for “go” make no subject if the docs say “good”. Nor do twenty for “python 3” if the docs say “30 days”.
- **A buried page drops off its list when a longer phrase gets popular.** Three visitors search “api” and settle on the fifth result. It's listed while 14 others search “api key”, and not once 15 do, since “api” then counts as unfinished.
- **One visitor can hide a subject.** Four give up on “terraform” on the 4th. On the 20th a fifth tries it, moves on to “keys” and settles there. There's then no subject and no note, even up to the 4th.
- **Punctuation merges names.** Two who go from “c#” to “dotnet” and one from “c++” make the synonym c → dotnet. Three who give up on “.net” make the subject “net”.
- **The copied file can have words that nobody typed together.** “cancel deploy job” → “stop deploy” gives `cancel job => cancel job, stop`, and “sign out of account” becomes `sign out account`. No search engine was tried, but one that matches neighboring words would miss both.
- **Some picks miss the ticket's second.** On a real month, dates took 0.4 s, and 1.1 s with every phrase and finding shown. A threshold of time took 1.4 to 1.8 s. If three bots each make the same 5,000 searches 20 s apart and then click a page, loading takes 47 s and a date 21 s.
- **Forgetting a log doesn't clear another tab's dates.** That tab shows the made-up month under the old range, with “No searches on these days.”

## 2027-01-09, a second look, at 8d41b0d

Five more bugs were found, and the program wasn't changed. All were seen in the built page, in Chromium. The five above are still open, and aren't repeated.

**What was tried**

- Half words against real prose, and whole phrases that look like half words once they're grouped. Plurals, filler words, split words, Hebrew, Arabic and Chinese.
- “Search the docs yourself” a key at a time, through three visits to a synonym and a reload. The example was downloaded and loaded back, with the ticket's 3,250 searches.
- Loading a log in one tab while another had an attempt or an unsaved visit open. Escape during a load, a file mended after it was chosen, and one cut short. Nothing was lost.
- The phrase finder, sorting by version, markup and `&#%+` in links, the years 0 and 9999 in far time zones, and 2,200 random clicks and changes. Nothing crashed.
- Six months (300,000 rows), 10,000 pages, 11 MB of Chinese pages, inlined pictures, 2,000 results for a search, and a month by one visitor. Each loaded within 12 s, and survived a reload.

### Bugs, worst first

Each visitor is a different one, their searches are ten seconds apart, and a click is their last row.

**1. A half-typed prefix is a failure, a subject and a synonym if those letters stand alone anywhere in the docs.**

- *Input.* The page `/undo,Reverting,Revert a release and re-run it`. Three visitors type “re”, get /undo and leave.
- *Right answer.* Three “Stopped typing” and no finding, as there is when the text says “run” for “re-run”. SPEC.md says that half-typed prefixes never count as separate failures, and rule 2 says so of one that's left at the start of a word in the docs.
- *What happened.* There were three “Opened nothing”, and the subject “re”. If the three go on to “keys” and settle on /keys, the copied file says `re => re, key`. If they get nothing for “rollback”, type “re” and open /undo, it says `rollback => rollback, re`, though rule 7 would read that as a word of the page. “e.g.” in a page makes “e” a subject in the same way.
- *On real prose.* The pages were Python's help topics, and three visitors stopped at each start of their 200 commonest words of six letters or more. Subjects were made of 20 of the 22 one-letter starts, and 25 of the 77 two-letter ones, such as “co”, “de” and “th”.

**2. A finished search is called half-typed because of a popular phrase that it isn't the start of, and its finding vanishes.**

- *Input.* The pages `/login,Login,` and `/up,Sign up,`. Fifteen visitors search “sign up”, get /up and click it. Three search “sign in” and get nothing, then search “login”, get /login and click it.
- *Right answer.* Three “Found by rewording” and a synonym, as there is with fourteen for “sign up”. Rule 2 excuses a search that's left at the start of a far commoner phrase. “sign in” isn't the start of “sign up”, or of anything else here. That's how this differs from the gap above on “api” and “api key”.
- *What happened.* All 18 attempts were “Found first time”, with no synonym. If the three give up after “sign in”, they're “Stopped typing”, and their rows say “Never finished, so it isn't a failure.”
- *Likewise for a plural.* The pages are `/login,Login,` and `/out,Output,Each log is kept. Read your logs`. Once 15 visitors search “login”, three who give up on “logs” are “Stopped typing”. Three who search “logs” and settle on /out in fifth place no longer make it a buried page.

**3. In Hebrew or Arabic, a synonym is drawn backwards.**

- *Input.* One page, /u, titled “שחזור” (restore). Three visitors search “ביטול” (cancel) and get nothing, then search “שחזור”, get /u and click it.
- *Right answer.* The arrow points from the word that failed to the one that worked.
- *What happened.* The word that worked was on the left and the one that failed on the right, with the arrow still pointing right. So the list proposes the opposite synonym, and the table's “Phrases” show the rewording reversed. The list did the same in Arabic. The flow and the copied file were right.

**4. The phrase finder says “Nobody searched for that.” of a word that visitors typed.**

- *Input.* The page `/keys,Keys,Create a key`. Five visitors search “rotate keys” and get nothing. Type “keys” in “Find a phrase”.
- *Right answer.* It offers their phrase, as it does for “key” and for “rotate keys”. All five typed “keys”, and rule 7 groups plurals.
- *What happened.* It offered nothing, and said “Nobody searched for that.” It says the same for “how to rotate”, though rule 7 also ignores filler words.

**5. Clicking a version again doesn't let go of it.**

- *Input.* In the made-up month, click 3.0, and click it again.
- *Right answer.* All versions. README.md says “Click a phrase, a page, an outcome or a version to redraw the flow, and click again or press Back to undo that.”
- *What happened.* 3.0 stayed picked. Back does undo it. The owner may prefer to change the sentence.

### Gaps that could hurt a user, for the owner to decide

README.md or a test names or implies each of these, and each was tried.

- **A plural is grouped in only one direction.** Twenty who give up on “webhook” and eleven on “webhooks” make two subjects, while four and five make one. Three who give up on “webhooks” make a subject though a page is titled “Webhook”, and three on “proxies” though one is titled “Proxy”. A test asks for a singular to be twice as common, but rule 7 says that only of slips.
- **Filler words carry meaning in developers' docs.** Twenty who give up on “log in” are grouped as “logs”, and make no subject if a page is titled “Logs”. “sign in” → “login” is copied as `sign => sign, login`, and “with statement” → “context manager” as `statement => statement, context manager`. “A/B testing” is the subject “b testing”, and “for” alone is “Stopped typing”.
- **Joining split words can invent one.** If the docs say “amount” and “ago”, three visitors each make the subjects “add amount” and “deploy ago app” from “add a mount” and “deploy a go app”.
- **A real name one letter from a popular one is hidden.** Twenty who get nothing for “mssql” are a subject while 35 search “mysql”, which has a page, and aren't once 36 do.
- **Half a word that isn't in the docs can be a subject.** Four who stop at “terraf” and three who finish “terraform” make two, with “terraf” first.
- **Chinese has no spaces, so a whole clause is one word.** Ten who get nothing for “代理” (proxy) are “Stopped typing” if a sentence in the docs starts with “代理商” (reseller).
- **A comma between versions is misread without a warning.** With `2.9, 2.10` in the pages file, three who give up on that page's title on 2.9 make a subject, which says “Docker is only in 2.9, and 2.10.”
- **An anchor or a closing slash makes another page.** Three who find /undo in fifth place and whose clicks are logged as `/undo/` don't make it buried. Clicks on `/undo#top` give a synonym that leads to that address, and not to the page's title.
