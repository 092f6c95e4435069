// Asks for a dial by its level and number.
import ../game
import ../rules/dealer { Level, Ticket }
import ../rules/typed_number { Refusal }

table explain(refusal: Refusal) -> Str {
  :blank        => "Type a dial's number, from 1 to 9999."
  :not_whole    => "That isn't a whole number in digits. Type one from 1 to 9999."
  :out_of_range => "There's no such dial. They're numbered from 1 to 9999."
}

pub view NumberForm(on.choose: Ticket) {
  var level = game.ticket.level
  var typed = ""
  var refusal: Refusal? = none

  fn submit() {
    serial = typed_number.read_serial(@typed) catch reason {
      @refusal = reason
      return
    }

    on.choose(Ticket { level: @level, serial })
  }

  <form on.submit={submit()}>
    <label>
      "Level"
      <select value={edit @level}>
        for choice in Level.all { <option value={choice.name}>{choice.title}</option> }
      </select>
    </label>
    <label>
      "Number"
      <input
        inputmode="numeric"
        autocomplete="off"
        aria-invalid={@refusal is not none}
        value={edit @typed}
        on.input={@refusal = none}
      />
    </label>
    <button>"Open"</button>
    if @refusal is some(reason) { <p class="danger" role="alert">{explain(reason)}</p> }
  </form>
}
