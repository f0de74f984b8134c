import ./nursery
import ./portrait { Portrait }

view Page() {
  <main>
    <h1>"Keeping the White Streak"</h1>
    for index, leaf in nursery.first_plant().leaves() key index { <Portrait leaf={leaf}/> }
  </main>
}
