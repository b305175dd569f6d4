// The frame that each part of a report card shares.

pub view Section(title: Str, finding: Str, children: view(), ...section) {
  <section ...>
    <h2>{title}</h2>
    <p class="finding">{finding}</p>
    children()
  </section>
}

pub view Footnote(children: view()) {
  <p class="footnote">children()</p>
}

// What a chart's tooltips say, for those who have no mouse to point with.
pub view Figures(subject: Str, lines: List<Text>) {
  <details class="figures">
    <summary>"The figures for {subject}"</summary>
    <ul>
      for index, line in lines key index { <li>{line}</li> }
    </ul>
  </details>
}
