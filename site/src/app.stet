import ./views/stage { Stage }

view Page() {
  <main class="dark">
    <h1>"An Unusual Parking Request"</h1>
    <Stage/>
  </main>
}
