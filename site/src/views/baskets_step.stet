import editing { Draft }
import icons { Icon }
import widgets/toasts
import ../rules/basket { Basket, HeavyBasket, heaviest_unqueried }
import ../rules/sample { Sample }
import ../rules/sheet { Grade, Sheet }
import ../rules/units { BasketWeight }
import ../state/store
import ./figure_field { FigureField }
import ./parts { GradeLabel }
import ./question { Question, focus_question }
import ./refusals { refusals }
import ./typed_number { with_decimal_comma }
import ./under_query
import ./wording { kilograms, times }

const use_a_comma = "Use a comma before the decimals, as in 24,855."

table purpose(grade: Grade) -> Str {
  :unsorted => "For a catch that isn't split by size."
  :small    => "For the mass of small fish, of which a basket or two will do."
  :large    => "For the few large fish, which are often all measured."
}

pub view BasketsStep(sheet: Sheet) {
  <under_query.Scope kind={:basket}/>
  <p class="muted">
    "Weigh every basket, and tick those whose fish you'll measure. Each grade is scaled up by its own weights."
  </p>
  <div class="grades">
    for grade in Grade.all { <GradeBaskets sheet={sheet} grade={grade}/> }
  </div>
}

view GradeBaskets(sheet: Sheet, grade: Grade) {
  var weight = Draft<BasketWeight>.blank()

  live baskets = store.survey.baskets.filter(it => it.sheet == sheet and it.grade == grade)
  live refused = refusals(:on_page)

  fn submit() {
    entered = @weight.value() else {
      @refused.refuse([:basket])
      return Window.focus("basket-{grade.name}")
    }

    add(entered, false)
  }

  fn add(entered: BasketWeight, is_confirmed: Bool) {
    // A grade often has only one basket, which is then its sample.
    store.weigh_basket(
      sheet,
      grade,
      entered,
      @baskets.is_empty(),
      is_confirmed,
    ) catch HeavyBasket(_) {
      under_query.begin(:basket(grade, entered))
      return focus_question()
    }

    @weight = Draft<BasketWeight>.blank()
  }

  fn answer(queried: BasketWeight, is_right: Bool) {
    if is_right { add(queried, true) } else { @weight = Draft<BasketWeight>.blank() }
    under_query.end(:basket)
    Window.focus("basket-{grade.name}")
  }

  <section class="panel grade-{grade.name}" aria-label="{grade.label} baskets">
    <h2><GradeLabel grade={grade}/></h2>
    <form class="add" novalidate on.submit={submit()} on.input={under_query.end(:basket)}>
      <FigureField
        label="{grade.label} basket weight (kg)"
        shows_label={false}
        figure={:basket}
        refused={@refused}
        more={if typed_number.has_decimal_comma { use_a_comma } else { none }}
        id="basket-{grade.name}"
        placeholder="Net weight in kg"
        value={edit @weight}
        on.input={@weight = with_decimal_comma(@weight, value, editing.enter)}
      />
      <button aria-label="Add {grade.name} basket">"Add"</button>
    </form>
    if under_query.of(:basket) is some(:basket(its_grade, queried)) and its_grade == grade {
      <BasketQuery grade={grade} weight={queried} on.answer={answer(queried, value)}/>
    }
    if @baskets.is_empty() {
      <p class="muted">{purpose(grade)}</p>
    } else {
      <ol tabindex="-1">
        for index, basket in @baskets { <BasketRow basket={basket} number={index + 1}/> }
      </ol>
      <Totals sample={store.survey.sample(sheet, grade)}/>
    }
  </section>
}

view BasketQuery(grade: Grade, weight: BasketWeight, on.answer: Bool) {
  <Question
    class="tone-query"
    title="{kilograms(weight)} is heavy for a basket of {grade.name} fish"
    yes="Confirm as entered"
    no="Weigh again"
    on.answer={on.answer(value)}
  >
    <p>
      "A basket seldom weighs over {kilograms(heaviest_unqueried)}, though a bulk weight can. "
      <strong>"Is the entry right?"</strong>
    </p>
  </Question>
}

view BasketRow(basket: Basket, number: Int) {
  live name = "{basket.grade.name} basket {number}"

  <li class.is-sample={basket.is_sample}>
    <Icon name={icons.shopping_basket}/>
    <strong>{kilograms(basket.weight)}</strong>
    <label>
      <input
        type="checkbox"
        aria-label="Sample {@name}"
        checked={basket.is_sample}
        on.change={store.set_sampled(basket.id, checked)}
      />
      "Sample"
    </label>
    <button class="ghost icon small" aria-label="Remove {@name}" on.click={remove(basket)}>
      <Icon name={icons.x}/>
    </button>
  </li>
}

view Totals(sample: Sample) {
  <dl class="totals">
    <div><dt>"Caught"</dt><dd>{kilograms(sample.caught)}</dd></div>
    <div><dt>"Sampled"</dt><dd>{kilograms(sample.sampled)}</dd></div>
    <div><dt>"Scaled by"</dt><dd>{sample.factor().map(times) else "–"}</dd></div>
  </dl>
  if sample.factor() is none {
    <p class="alert warning">"Tick at least one basket, or this grade can't be scaled up."</p>
  }
}

action remove(basket: Basket) {
  overlap if running

  store.remove_basket(basket.id)
  times_replaced = store.times_replaced
  if await toasts.show_with_button("Removed the basket of {kilograms(basket.weight)}.", "Undo") {
    if store.times_replaced != times_replaced { return }
    store.put_back(basket) catch _ {
      toasts.show("That basket's haul or species has been removed.", kind: :error)
    }
  }
}
