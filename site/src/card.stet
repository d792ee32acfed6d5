// The frame of the dawn cards and the ending. Only what's between the heading and the button
// scrolls.
import ./this_tab

pub view Card(heading: Str, children: view(), footer: view()) {
  <section class="story">
    <hgroup><p id="year">"Year {this_tab.season.year}"</p><h1>{heading}</h1></hgroup>
    <div class="story-text">children()</div>
    footer()
  </section>
}
