import ./sea_view { Sea }

view Page() {
  <main>
    <h1>"Post by Ocean Current"</h1>
    <Sea/>
  </main>
}
