// The three ranked lists of what to do about the failures.
import icons { Icon }
import widgets/toasts
import ../dashboard
import ../findings/buried { BuriedPage, results_read }
import ../findings/missing { Subject }
import ../findings/synonyms { Synonym }
import ../findings/synonyms_file { synonyms_file }
import ../analysis/docs { Doc, in_order }
import ../selection

// Each list shows this many until the reader asks for the rest.
const shown_at_first = 20

pub view Findings() {
  live on_version = if selection.filter.version is some(version) {
    " on {version.label()}"
  } else {
    ""
  }

  live scope = @on_version + selection.filter.days.suffix()

  <div class="findings">
    <section class="panel" id="synonyms">
      <Heading title="Synonyms to add{@scope}">
        "The page exists, under words that nobody tries."
      </Heading>
      <Synonyms/>
    </section>
    <section class="panel" id="buried">
      <Heading title="Pages buried too low{@scope}">
        "The search finds it, below the top {results_read}."
      </Heading>
      <BuriedPages/>
    </section>
    <section class="panel" id="missing">
      <Heading title="Subjects with no page{@scope}">"No wording seems to lead anywhere."</Heading>
      <Subjects/>
    </section>
  </div>
}

view Heading(title: Str, children: view()) {
  <hgroup><h2>{title}</h2><p>children()</p></hgroup>
}

view Synonyms() {
  var most = shown_at_first
  live report = dashboard.report
  live several = dashboard.settings.several

  <ol>
    for synonym in @report.synonyms.first_items(@most) key synonym.change {
      <Finding phrases={synonym.phrases} visitors={synonym.visitors.size}>
        <span class="title">
          <code>{synonym.change.from}</code>" → "<code>{synonym.change.to}</code>
        </span>
        <span class="detail">
          "Leads to {dashboard.docs.name(synonym.change.doc)}.{gave_up(synonym.gave_up)}"
        </span>
      </Finding>
    }
  </ol>
  <ShowRest total={@report.synonyms.size} noun="synonyms" most={edit @most}/>
  if @report.synonyms.is_empty() {
    <div class="none">
      <p>"No successful change was made by {@several} different visitors."</p>
      <p>"That leaves out straying, and phrases that already return their page."</p>
    </div>
  }
  <footer>
    if @report.held_back > 0 {
      <p>
        "Held back: {@report.held_back.with_noun("change", "changes")} made by fewer than {@several} visitors."
      </p>
    }
    if not @report.synonyms.is_empty() {
      <button class="small" on.click={copy_synonyms()}>
        <Icon name={icons.clipboard_copy}/>"Copy as synonyms.txt"
      </button>
    }
  </footer>
}

action copy_synonyms() {
  skip if running

  if await Clipboard.write(synonyms_file(dashboard.report.synonyms)) {
    toasts.show("Copied, in the format of Solr and Elasticsearch.", kind: :success)
  } else {
    toasts.show("This browser wouldn't copy it.", kind: :error)
  }
}

view BuriedPages() {
  var most = shown_at_first

  <ol>
    for page in dashboard.report.buried.first_items(@most) key page.burial {
      <Finding phrases={[page.burial.phrase]} visitors={page.visitors.size}>
        <span class="title">{dashboard.docs.name(page.burial.doc)}</span>
        <span class="detail">
          "Result {ranks_text(page.ranks)} for "
          <code>{page.burial.phrase}</code>
          ".{gave_up(page.gave_up)}"
        </span>
        <Ladder ranks={page.ranks}/>
      </Finding>
    }
  </ol>
  <ShowRest total={dashboard.report.buried.size} noun="pages" most={edit @most}/>
  if dashboard.report.buried.is_empty() {
    <p class="none">
      "No page had to be dug up by {dashboard.settings.several} different visitors."
    </p>
  }
}

// The list of results laid on its side, with the page's places marked.
view Ladder(ranks: List<Int>) {
  <span class="ladder" aria-hidden="true">
    for rank in 1..=ranks[ranks.size - 1] {
      <span class.seen={rank <= results_read} class.here={ranks.has(rank)}>{rank}</span>
    }
  </span>
}

view Subjects() {
  var most = shown_at_first

  <ol>
    for subject in dashboard.report.missing.first_items(@most) key subject.phrases {
      <Finding phrases={subject.phrases} visitors={subject.visitors.size}>
        <span class="title"><code>{subject.phrases[0]}</code></span>
        if subject.phrases.size > 1 {
          <span class="detail">"Also tried: {subject.phrases[1..].join(", ")}."</span>
        }
        for doc in subject.elsewhere {
          <span class="detail elsewhere">
            "{dashboard.docs.name(doc)} is only in {versions_with(doc)}."
          </span>
        }
        if subject.detour is some(detour) {
          <span class="detail">
            "{detour.visitors} visitors went on to {dashboard.docs.name(detour.doc)}."
          </span>
        }
      </Finding>
    }
  </ol>
  <ShowRest total={dashboard.report.missing.size} noun="subjects" most={edit @most}/>
  if dashboard.report.missing.is_empty() {
    <p class="none">
      "No subject was given up on by {dashboard.settings.several} different visitors."
    </p>
  }
}

view ShowRest(total: Int, noun: Str, edit most: Int) {
  live is_cut = total > @most

  if total > shown_at_first {
    <button
      class="small ghost rest"
      aria-expanded={not @is_cut}
      on.click={@most = if @is_cut { total } else { shown_at_first }}
    >
      if @is_cut {
        "Show all {total.with_commas()} {noun}"
      } else {
        "Show the first {shown_at_first} {noun}"
      }
    </button>
  }
}

// A row of a list. Clicking it shows the first of its phrases in the flow.
view Finding(phrases: List<Text>, visitors: Int, children: view()) {
  <li>
    <button
      class="plain finding"
      aria-current={selection.filter.phrase is some(phrase) and phrases.has(phrase)}
      on.click={
        selection.follow(phrases[0])
        Window.scroll_to("flow")
      }
    >
      <span class="words">children()</span>
      <span class="count"><b>{visitors}</b>" "<small>"visitors"</small></span>
    </button>
  </li>
}

fn gave_up(count: Int) -> Text {
  if count == 0 { "" } else { " {count.with_noun("attempt", "attempts")} gave up." }
}

fn ranks_text(ranks: [Int]) -> Text {
  (highest, lowest) = (ranks[0], ranks[ranks.size - 1])
  if highest == lowest { "{highest}" } else { "{highest} to {lowest}" }
}

fn versions_with(doc: Doc) -> Text {
  labels = in_order(dashboard.docs.listings[doc].versions).map(version => version.label())
  last = labels.size - 1
  if last == 0 { labels[0] } else { "{labels[..last].join(", ")} and {labels[last]}" }
}
