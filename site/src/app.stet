import widgets/dialog
import ./bench { Bench }
import ./bud_card { BudCard }
import ./tip_card { TipCard }
import ./shelf { Shelf }
import ./sugar_card { SugarCard }

view Page() {
  <div class="page light">
    <header>
      <hgroup>
        <h1>"Keeping the White Streak"</h1>
        <p>"White is prized, green pays the bills, and green is winning."</p>
      </hgroup>
    </header>
    <main>
      <Bench/>
      <div class="notes">
        <TipCard/>
        <SugarCard/>
        <BudCard/>
      </div>
      <Shelf/>
    </main>
    <dialog.ConfirmDialog/>
  </div>
}
