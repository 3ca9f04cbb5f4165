import ./map/map { ValleyMap }

view Page() {
  <main class="light">
    <h1>"Seven on One Bicycle"</h1>
    <ValleyMap/>
  </main>
}
