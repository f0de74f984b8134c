import widgets/dialog
import widgets/toasts
import widgets/tooltips
import ./album_page { AlbumPage, Scores }
import ./bench { Bench }
import ./board { Board }
import ./bud_card { BudCard }
import ./pressing
import ./questions
import ./tip_card { TipCard }
import ./commands
import ./game
import ./garden { Garden, cut_if_as_seen, pass_day_if_as_seen }
import ./help { Help }
import ./shelf { Shelf }
import ./sugar_card { SugarCard }

// Giving a plant away and starting over are asked about first, whichever button or key leads there.
claim before Garden.give_away(_, _) { dialog.confirm returned true }
claim before game.start_over() { dialog.confirm returned true }

// So is a pinch that loses a color, and the yes has to be about the very plant that's pinched.
claim before Garden.pinch(_, seen) {
  questions.agrees_to_pinch(seen) returned true
    and dialog.confirm("Pinch out {seen.name()}'s tip?") returned true
}

// So is sending, and the yes has to be about that very plant and that very order.
claim before Garden.send(_, seen, order) {
  questions.agrees_to_send(seen, order) returned true
    and dialog.confirm("Send {seen.name()} for order {order.number}?") returned true
}

// Only a click or a tap on Cut cuts without first finding the button or the plant in sight.
claim before Garden.cut_above(_, _) {
  pressing.is_in_sight returned true or pressing.is_by_pointer returned true
}

// Every one-press cut is made by the function that's proved to do no more than cut.
claim never uses Garden.cut_above except [cut_if_as_seen]

// No day passes, and so no order lapses, for a plant that isn't growing or isn't the one seen.
claim never uses Garden.pass_day except [pass_day_if_as_seen]
claim before Garden.pass_day(tended, _) { tended.bench.plant.can_grow() }

// Nothing else makes a new garden, but for the one that stands in while none is saved.
claim never uses Garden.new except [game.start_over, game.saved]

view Page() {
  <div class="page light" on.keydown={commands.press(event)}>
    <header>
      <hgroup>
        <h1>"Keeping the White Streak"</h1>
        <p>"White is prized, green pays the bills, and green is winning."</p>
      </hgroup>
      <Scores/>
      <Help/>
    </header>
    <main>
      <Bench/>
      <Board/>
      <div class="notes">
        <TipCard/>
        <SugarCard/>
        <BudCard/>
      </div>
      <Shelf/>
      <AlbumPage/>
    </main>
    <toasts.ToastList/>
    <tooltips.Tooltips/>
    <dialog.ConfirmDialog/>
  </div>
}
