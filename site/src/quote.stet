// The hours and the labor cost of a whole order.
import ./library
import ./rules/format
import ./rules/order { Money, Order }
import ./rules/standard { Standard }

pub view Quote(order: Order, standard: Standard) {
  <section class="card stack quote">
    <h2>"Quote an order"</h2>
    <div class="fields">
      <label>
        "Pieces in the order"
        <input
          inputmode="numeric"
          value={order.pieces}
          on.change={library.change(it => it.order.pieces = value)}
        />
      </label>
      <label>
        "Labor cost per hour"
        <input
          inputmode="decimal"
          value={order.hourly_rate}
          on.change={library.change(it => it.order.hourly_rate = value)}
        />
      </label>
    </div>
    if standard.covers_every_step() and standard.per_piece > 0 {
      work = order.minutes_of_work(standard.per_piece).map(it => format.hours_and_minutes(it))
      cost = order.labor_cost(standard.per_piece).map(it => money_text(it))
      <dl>
        <div>
          <dt>"Pieces an hour"</dt><dd>{(3600e6 / F64(standard.per_piece)).to_fixed(1)}</dd>
        </div>
        <div><dt>"Work"</dt><dd>{work else "–"}</dd></div>
        <div><dt>"Labor cost"</dt><dd>{cost else "–"}</dd></div>
      </dl>
    }
  </section>
}

fn money_text(amount: Money) -> Text {
  "{(amount.units / 100).with_commas()}.{(amount.units % 100).zero_pad(2)}"
}
