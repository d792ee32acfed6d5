// The frame of the dawn cards and the ending. Only what's between the heading and the button
// scrolls.
import ./game

pub view Card(heading: Str, children: view(), footer: view()) {
  <section class="story">
    <hgroup><p id="year">"Year {game.so_far.year}"</p><h1>{heading}</h1></hgroup>
    <div class="story-text">children()</div>
    footer()
  </section>
}
