# Reviews

## 2027-01-09, at 2844cc9

Five bugs were found, and the program wasn't changed. All were seen in the built page, in Chromium.

**What was tried**

- Sixty random logs, under 300 picks of version and dates, against a separate model of rules 1 to 6 and 8. They had ties, pauses on each threshold and attempts across midnight, but no slips or half words. The totals, the outcomes and the three lists all agreed.
- Dates typed with real keys, erased, undone with Back, and given in odd links. Phone widths, two tabs, and a saved visit through dates, loading, a reload and forgetting. The visit was kept.
- Files with a byte-order mark, semicolons, CR endings, UTF-16, stray quotes, odd times and other scripts, and a log pasted in twice.
- A real month, 500 versions, 50,000 error codes, a bot's 20,000 searches, and long pasted queries.

### Bugs, worst first

Unless it says otherwise, each visitor is a different one, and a click is their last row.

**1. A long query that two visitors pasted breaks the page, and a reload doesn't mend it.**

- *Input.* The pages `page,title,text` and `/err,Errors,error errors file files line lines module modules package packages`. In an otherwise ordinary log, two visitors search for the same 15 KB stack trace, and get nothing. It's `Error: file package/moduleN.py line N in module` for N from 0 to 299, joined by spaces.
- *Right answer.* The log loads in a moment, as it does in 0.3 s if only one visitor pasted a longer trace. The format sets no limit on a query. At worst, the files are refused and nothing changes.
- *What happened.* The page froze for 28 s and said “Something went wrong.” (“RangeError: Map maximum size exceeded”). It was left with the made-up month's heading, the new log's count of rows, and no flow. The log had been kept, so **each reload froze for 25 s and then showed only “Something went wrong.”, with no “Forget my log” or “Load my log”.** Nothing on the page gets the dashboard or the saved visits back. A 5 KB trace took 3 s to load, and a 10 KB one 13 s. With Python's reference manual as the pages, 24 KB of its prose gave the same error.

**2. Half a word that found a page is credited to an unrelated word, which hides a subject and makes a false synonym.**

- *Input.* The pages `page,title` and `/roles,Roles`, with no `text`, which is optional. Ten visitors search “terraform” and get nothing. Three search “permissions” and get nothing, search “te” ten seconds later, get /roles and click it.
- *Right answer.* “terraform” is a subject with 10 visitors. Rule 7 says that a search that found a page is read as words that would find it, and the log shows that “terraform” finds nothing.
- *What happened.* There was no subject. The page proposed “permissions → terraform. Leads to Roles.”, and copied `permissions => permissions, terraform`. The subject also goes if the three search only “te”. It stays once the page has the text “team”.

**3. A word that only looks like a plural is replaced by a different word.**

- *Input.* A page /tls whose text is “Serve https and redirect http”. Three visitors search “ssl” and get nothing, search “https” ten seconds later, get /tls and click it.
- *Right answer.* The synonym ssl → https. Rule 7 corrects a word in the docs only if it's a plural, and “https” isn't one.
- *What happened.* The page proposed ssl → **http**, which nobody typed, and copied `ssl => ssl, http`. Likewise, with pages titled “HTTP” and “IO” whose text has “https” and “iOS”, five visitors who gave up on “https” and five who gave up on “ios” made no subject.

**4. A version number is turned into another number.**

- *Input.* One page, whose text is “Kept for 30 days or 12 months”. Three visitors search “upgrade to 3.0” and three “tls 1.2”, and all get nothing.
- *Right answer.* Subjects that keep 3.0 and 1.2 apart from 30 and 12. Rule 7 says that a digit is never corrected.
- *What happened.* The subjects were “upgrade 30” and “tls 12”.

**5. Typing a date that doesn't exist moves the range to a day that nobody asked for.**

- *Input.* Open the first made-up month with `?to=2026-11-15`. Click To's month, type 11312026 (in a US browser), and click elsewhere.
- *Right answer.* The field is marked and the range stays as it was, with 1,614 searches, as README.md says of a date that's left unfinished.
- *What happened.* The field showed 11/31/2026 and was marked as invalid, but the range became `to=2026-11-03`, with 249 searches. The headings do name that day.

### Gaps that could hurt a user, for the owner to decide

README.md names or implies each of these, and each was tried.

- **A range can count searches from weeks away.** The ticket counts only those made on its days. Three visitors open a page from an empty box on the 4th and come straight back, then search “terraform” on the 20th and open nothing. From the 20th has 6 searches and 3 “Looked, then gave up”, and up to the 4th has nothing. The page's note speaks only of running past midnight. README.md's open question covers this.
- **Whole words can be “Stopped typing”, however many try them.** Twenty visitors who get nothing for “go” make no subject if the docs say “good”. Nor do twenty for “python 3” if the docs say “30 days”.
- **A buried page drops off its list when a longer phrase gets popular.** Three visitors search “api” and settle on the fifth result. It's listed while 14 others search “api key”, and not once 15 do, since “api” then counts as unfinished.
- **One visitor can hide a subject.** Four give up on “terraform” on the 4th. On the 20th a fifth tries it, moves on to “keys” and settles there. There's then no subject and no note, even up to the 4th.
- **Punctuation merges names.** Two who go from “c#” to “dotnet” and one from “c++” make the synonym c → dotnet. Three who give up on “.net” make the subject “net”.
- **The copied file can have words that nobody typed together.** “cancel deploy job” → “stop deploy” gives `cancel job => cancel job, stop`, and “sign out of account” becomes `sign out account`. No search engine was tried, but one that matches neighboring words would miss both.
- **Some picks miss the ticket's second.** On a real month, dates took 0.4 s, and 1.1 s with every phrase and finding shown. A threshold of time took 1.4 to 1.8 s. If three bots each make the same 5,000 searches 20 s apart and then click a page, loading takes 47 s and a date 21 s.
- **Forgetting a log doesn't clear another tab's dates.** That tab shows the made-up month under the old range, with “No searches on these days.”
