// The logbook: the streak, each level's counts, and the entries.
import icons { Icon }
import extra/data_table
import widgets/dialog
import ../game
import ../logbook
import ../rules/book
import ../rules/days
import ../rules/dealer { Level, Ticket }
import ../today
import ./mark_badge { MarkBadge }
import ./number_form { NumberForm }

pub view LogbookDialog(on.close) {
  live streak = days.streak(book.days_won(logbook.book), today.day)

  fn open(ticket: Ticket) {
    game.open(ticket)
    on.close()
  }

  <dialog.Dialog class="logbook" aria-label="Logbook" on.close={on.close()}>
    <header>
      <h2 tabindex="-1" autofocus>"Logbook"</h2>
      <p class="streak">"Streak: " <b>{@streak.with_noun("day", "days")}</b></p>
      <button class="ghost icon" aria-label="Close" on.click={on.close()}>
        <Icon name={icons.x}/>
      </button>
    </header>
    <dl class="counts">
      for level in Level.all {
        <div>
          <dt>{level.title}</dt>
          <dd><b>{book.solved_count(logbook.book, level).with_commas()}</b> " solved"</dd>
          <dd>"{book.unaided_count(logbook.book, level).with_commas()} unaided"</dd>
        </div>
      }
    </dl>
    <NumberForm on.choose={open(value)}/>
    <Entries on.choose={open(value)}/>
  </dialog.Dialog>
}

view Entries(on.choose: Ticket) {
  var is_only_unfinished = false

  live columns = [
    data_table.column("name", "Dial", cell_class: "wrap", has_data: false),
    data_table.column("badge", "Mark", has_data: false),
    data_table.actions_column("Remove", width: 48),
  ]
  live lines = book.lines(logbook.book, @is_only_unfinished)
  live table = data_table.table(@lines, line => line.ticket.code(), @columns)

  // The focus goes to whichever entry is then in its place, or else the last.
  fn remove(ticket: Ticket) {
    place = @lines.find_where(line => line.ticket == ticket) else return
    logbook.remove(ticket)
    Window.focus(match @lines.get(place) else @lines.last() {
      some(line) if line.mark.is_finished() => "open-{line.ticket.code()}"
      some(line) => "remove-{line.ticket.code()}"
      none => "only-unfinished"
    })
  }

  <label>
    <input
      id="only-unfinished"
      type="checkbox"
      checked={edit @is_only_unfinished}
      on.change={@table.show(@table.shown_query.with_page(1))}
    />
    "Just the unfinished"
  </label>
  <data_table.Table
    table={@table}
    label="Entries"
    cards={false}
    empty={
      if book.has_none_listed(logbook.book) {
        "Nothing yet. A dial is entered at its first crack, hint or Answer."
      } else {
        "No dial is unfinished."
      }
    }
  >
    view cell(line, field) {
      if field == "name" {
        <button
          id="open-{line.ticket.code()}"
          class="link row-link"
          on.click={on.choose(line.ticket)}
        >
          {line.ticket.title()}
        </button>
      } else if field == "badge" {
        <MarkBadge mark={line.mark}/>
      } else if not line.mark.is_finished() {
        <button
          id="remove-{line.ticket.code()}"
          class="ghost icon remove"
          aria-label="Remove {line.ticket.title()}"
          title="Remove"
          on.click={remove(line.ticket)}
        >
          <Icon name={icons.trash_2}/>
        </button>
      }
    }
  </data_table.Table>
  if not @lines.is_empty() { <data_table.Footer table={@table}/> }
}
