// Hovering for Two Chicks: a hummingbird docks in flowers to feed her family.
import ./stage { Stage }

view Page() {
  <main>
    <Stage/>
  </main>
}
