// The scrapbook. It's only drawn in rehearsal, so it can't give away the coins of a twelfth show.
import fields
import extra/data_table
import ../game
import ../rules/scrapbook { Entry }
import ../rules/tour { Town }

pub view BestTours() {
  <section class="panel" id="scrapbook">
    <h2>"Scrapbook"</h2>
    if game.scrapbook.entries.is_empty() {
      <p>
        "No tours yet. A rat who has mastered every trick and both links can tour four towns, "
        "and the best five tours are kept here."
      </p>
    } else {
      <Entries entries={game.scrapbook.entries}/>
    }
  </section>
}

data Line { rat: Text, first: Int, second: Int, third: Int, fourth: Int, total: Int }
Line is fields.Fields

fn line_for(place: Int, entry: Entry) -> Line {
  [first, second, third, fourth] = entry.towns
  Line { rat: "{place}. {entry.rat.title}", first, second, third, fourth, total: entry.total() }
}

view Entries(entries: [Entry]) {
  live columns = [
    data_table.column("rat", "Rat", sortable: false),
    data_table.column("first", Town.all[0].title, sortable: false),
    data_table.column("second", Town.all[1].title, sortable: false),
    data_table.column("third", Town.all[2].title, sortable: false),
    data_table.column("fourth", Town.all[3].title, sortable: false),
    data_table.column("total", "Total", sortable: false),
  ]
  live lines = List.filled_by(entries.size, i => line_for(i + 1, entries[i]))
  live table = data_table.table(@lines, line => line.rat, @columns)

  <data_table.Table table={@table} label="The best tours" cards={false} class="tally"/>
}
