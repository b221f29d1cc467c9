// Lets someone add the appliances in any order, and see the blame move.
import icons { Icon }
import random
import extra/sortable { Sortable }
import ../desk
import ../rules/one_order { Turn, add_in_turn, arranged }
import ../rules/orders { order_count }
import ../words

pub view WhyFair() {
  var ids: List<Int> = []

  live lines = arranged(desk.statement.lines, @ids)
  live turns = add_in_turn(desk.tariff, @lines, desk.home.days)

  fn shown_ids() -> List<Int> { @lines.map(line => line.appliance.id) }

  fn move_row(move: sortable.Move<Int>) {
    var moved = shown_ids()
    move.apply(edit moved, id => id)
    @ids = moved
  }

  fn put_cooling(is_first: Bool) {
    @ids =
      @lines.sorted_by(line => line.appliance.is_cooling != is_first).map(line => line.appliance.id)
  }

  fn shuffle() {
    var shuffled = shown_ids(), dice = random.new(Random.below(1 << 50))
    dice.shuffle(edit shuffled)
    @ids = shuffled
  }

  if @lines.size < 2 or desk.bill.usage() == 0 { return }

  <section class="card" id="why-fair" aria-labelledby="why-fair-title">
    <hgroup>
      <h2 id="why-fair-title">"Why take an average?"</h2>
      <p>
        "Add the appliances one at a time, and whichever comes late gets the dear units or loses the subsidy. Drag them about and watch the blame move. A fair share is the average over all {words.grouped(order_count(@lines.size))} orders."
      </p>
    </hgroup>
    <div class="row">
      if @lines.any(line => line.appliance.is_cooling) {
        <button class="small" on.click={put_cooling(true)}>"Cooling first"</button>
        <button class="small" on.click={put_cooling(false)}>"Cooling last"</button>
      }
      <button class="small" on.click={shuffle()}><Icon name={icons.shuffle}/> "Shuffle"</button>
    </div>
    <Sortable
      class="turns"
      items={@turns}
      id={turn => turn.line.appliance.id}
      name={turn => turn.line.appliance.name}
      label="The order of adding appliances"
      on.move={move_row(value)}
    >
      view row(turn) { <TurnRow turn={turn}/> }
    </Sortable>
  </section>
}

view TurnRow(turn: Turn) {
  whole = F64(max(desk.bill.usage(), 1))
  added = turn.after - turn.before

  <div class="turn" class.cooling={turn.line.appliance.is_cooling}>
    <span class="who">
      <b>{turn.line.appliance.name}</b>
      if not turn.passes.is_empty() {
        " " <small class="danger">"passes {turn.passes.map(words.grouped).join(" and ")}"</small>
      }
    </span>
    <span class="lane">
      <i
        style.left="{100.0 * F64(turn.before) / whole}%"
        style.width="{100.0 * F64(added) / whole}%"
      ></i>
    </span>
    <span class="added">"+{words.exact_rupees(added)}"</span>
  </div>
}
