// The words that didn't fit, and the table of every word's counts.
import fields
import extra/data_table { DataTable }
import ./arranger
import ./controls { owner_of }
import ./keepsake
import ./ranking { Ranked }
import ./rates { Leaning, per_thousand, show_rate }
import ./texts
import ./vocabulary { Side }
import ./word_card

const chips_at_first = 80

pub view UnplacedWords() {
  var is_expanded = false
  live words = arranger.picture?.unplaced else []
  live shown = if @is_expanded { @words.size } else { min(@words.size, chips_at_first) }

  if not @words.is_empty() {
    <section id="left-out" aria-labelledby="left-out-title">
      <h2 id="left-out-title">"Words that didn't fit"</h2>
      <p class="muted">
        "No place was found for these. The ones that would be largest come first."
      </p>
      <ul class="chips">
        for ranked in @words[..@shown] {
          <li class="{ranked.rates.leaning().name}">{ranked.spelling}</li>
        }
      </ul>
      if @words.size > chips_at_first {
        <button class="small" on.click={@is_expanded = not @is_expanded}>
          if @is_expanded { "Show fewer" } else { "Show all {@words.size.with_commas()}" }
        </button>
      }
    </section>
  }
}

data Row {
  word: Text,
  spelling: Text,
  first_count: Int,
  first_rate: F64,
  second_count: Int,
  second_rate: F64,
  leaning: Leaning,
}

Row is fields.Fields

fn row_for(ranked: Ranked) -> Row {
  Row {
    word: ranked.word,
    spelling: ranked.spelling,
    first_count: ranked.counts.first,
    first_rate: rate_of(ranked, :first),
    second_count: ranked.counts.second,
    second_rate: rate_of(ranked, :second),
    leaning: ranked.rates.leaning(),
  }
}

fn rate_of(ranked: Ranked, side: Side) -> F64 {
  per_thousand(ranked.counts.of(side), keepsake.vocabulary.totals.of(side))
}

fn columns_for(first: Str, second: Str) -> List<data_table.Column> {
  owners = Leaning.all.map(it => data_table.FilterOption { value: it.name, label: owner_of(it) })
  [
    data_table.column("spelling", "Word"),
    data_table.column("first_count", "{first}, times", numeric: true, searchable: false),
    data_table.column("second_count", "{second}, times", numeric: true, searchable: false),
    data_table.column("first_rate", "{first}, per 1,000", numeric: true, searchable: false),
    data_table.column("second_rate", "{second}, per 1,000", numeric: true, searchable: false),
    data_table.column("leaning", "Whose word", options: owners, searchable: false),
  ]
}

pub view WordTable() {
  var query = data_table.Query { page_size: 10 }
  live rows = keepsake.words.map(ranked => row_for(ranked))
  live columns = columns_for(texts.name_of(:first), texts.name_of(:second))
  live table = data_table.table(@rows, row => row.word, @columns, @query, on.query: @query = value)

  <section aria-labelledby="table-title">
    <h2 id="table-title">"The words, counted"</h2>
    <p class="muted">
      "Sizes and colors go by uses per 1,000 words, so writing more gives no advantage. "
      "A word is one writer's if their rate is more than twice the other's."
    </p>
    <DataTable table={@table} label="Words">
      view cell(row, field) {
        match field {
          "spelling" => <button class="link" on.click={word_card.bring_up(row.word)}>
            {row.spelling}
          </button>
          "first_rate" => "{show_rate(row.first_rate)}"
          "second_rate" => "{show_rate(row.second_rate)}"
          "leaning" => "{owner_of(row.leaning)}"
          else => "{@table.cell_text(row, field)}"
        }
      }
    </DataTable>
  </section>
}
