import ../rules/entry { Mark }

pub view MarkBadge(mark: Mark) {
  <span
    class="mark badge"
    class.success={mark.is_unaided()}
    class.primary={mark.is_solved() and not mark.is_unaided()}
  >
    {mark.title()}
  </span>
}
