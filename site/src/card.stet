// The frame of the dawn cards and the ending. Only what's between the heading and the button
// scrolls.

pub view Card(heading: Str, children: view(), footer: view()) {
  <section class="story">
    <h1>{heading}</h1>
    <div class="story-text">children()</div>
    footer()
  </section>
}
