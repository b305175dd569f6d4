// The frame that each part of a report card shares.

pub view Section(title: Str, finding: Str, children: view(), ...section) {
  <section ...>
    <h2>{title}</h2>
    <p class="finding">{finding}</p>
    children()
  </section>
}

pub view Footnote(children: view()) {
  <p class="footnote">children()</p>
}
