// The diary, with a row for each entry and a column for each stall.
import fields
import icons { Icon }
import extra/data_table
import ../cast { Trade, icon_of }
import ../game
import ../replay
import ../rules/diary { Entry, Light }
import ../rules/verdict { Verdict }
import ../wording

// An entry, as the fields that the table can sort by. `time` is the entry's position in the diary.
data Listing { time: Int, outcome: Text }
Listing is fields.Fields

pub view Diary() {
  live listings = List.filled_by(game.puzzle.diary.size, time => {
    Listing { time, outcome: wording.headline(game.puzzle.diary[time]) }
  })

  live columns = [data_table.column("time", "Time")]
    + game.trades.map(trade => stall_column(trade))
    + [data_table.column("outcome", "Fuses")]
  live table = data_table.table(@listings, listing => "{listing.time}", @columns)

  <section class="diary light" aria-labelledby="diary-title">
    <h2 id="diary-title">"The warden’s diary"</h2>
    <data_table.Table table={@table} label="Diary entries" cards={false} class="entries">
      view header(index, column) {
        if Trade.from_name(column.field) is some(trade) {
          <th class="stall" scope="col" data-tip={trade.title}>
            <Icon name={icon_of(trade)} width="15" height="15"/>
            <span class="sr-only">{trade.title}</span>
          </th>
        } else {
          <data_table.Header table={@table} index={index} column={column}/>
        }
      }
      view row(index, row) {
        <data_table.TableRow
          table={@table}
          index={index}
          row={row}
          cell={Cell}
          class.shown={replay.is_showing(row.record.time)}
        />
      }
    </data_table.Table>
    <p class="key">
      <span><i class="lamp lit"></i>"stayed lit"</span>
      <span><i class="lamp dark-lamp"></i>"went dark"</span>
      if game.ticket.level.is_rainy { <span><i class="lamp unknown"></i>"can’t be read"</span> }
    </p>
  </section>
}

fn stall_column(trade: Trade) -> data_table.Column {
  data_table.column(trade.name, trade.title, sortable: false, cell_class: "stall", has_data: false)
}

view Cell(listing: Listing, field: Text) {
  entry = game.puzzle.diary.get(listing.time) else return

  if field == "time" {
    <button
      class="plain time"
      aria-pressed={replay.is_showing(listing.time)}
      on.click={replay.show_entry(listing.time)}
    >
      {wording.time_of(listing.time)}
    </button>
  } else if field == "outcome" {
    <div class="outcome">
      <Headline entry={entry}/>
      <Tick verdict={game.verdicts[listing.time]}/>
    </div>
  } else if game.trades.find_where(trade => trade.name == field) is some(stall) {
    <Lamp trade={game.trades[stall]} light={entry.light_of(stall)}/>
  }
}

view Lamp(trade: Trade, light: Light) {
  (look, words): (Literal, Str) = match light {
    :off => return
    :lit => ("lit", "stayed lit")
    :dark => ("dark-lamp", "went dark")
    :unknown => ("unknown", "was running")
  }

  <span class="lamp {look}" role="img" aria-label="{trade.title} {words}">
    <Icon name={icon_of(trade)} width="15" height="15"/>
  </span>
}

view Headline(entry: Entry) {
  match entry.report {
    :legible(outcome) if outcome.blown.size == 1 => {
      <span class="headline blew cord-{outcome.blown[0]}">{wording.headline(entry)}</span>
    }
    :legible(outcome) => {
      <span class="headline" class.blew={not outcome.blown.is_empty()}>
        {wording.headline(entry)}
      </span>
    }
    :smudged => <span class="headline smudged">{wording.headline(entry)}</span>
  }
}

view Tick(verdict: Verdict) {
  match verdict {
    :undecided => <span class="tick"></span>
    :fits => <span class="tick fits" role="img" aria-label="Fits your notes">
      <Icon name={icons.check}/>
    </span>
    :clashes(_, _) => <span class="tick clashes" role="img" aria-label="Clashes with your notes">
      <Icon name={icons.x}/>
    </span>
  }
}
