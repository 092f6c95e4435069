// Three ways to split a numeral, two of which change its worth.

pub view Examples() {
  <div class="examples">
    <Example left="I" right="X" before="9" after="1 + 10"/>
    <Example left="XI" right="V" before="14" after="11 + 5"/>
    <Example left="X" right="IV" before="14" after="10 + 4"/>
  </div>
}

view Example(left: Str, right: Str, before: Str, after: Str) {
  <figure>
    <div class="halves"><span>{left}</span><span>{right}</span></div>
    <figcaption>"{before} becomes " <b>{after}</b></figcaption>
  </figure>
}
