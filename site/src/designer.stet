// The fields in which a draft is designed.
import icons { Icon }
import ./block { Material }
import ./change { Section }
import ./creation { Plan, is_title }
import ./design { Inset }
import ./orders { orders }
import ./tub { Tub }
import ./workshop { ask }

// This has a name for each of the caterer's outlines, in the book's order.
const shapes: List<Text> = [
  "210 × 140", "triangle", "210 × 150", "190 × 170", "octagon", "200 × 160", "hexagon",
  "190 × 160", "pentagon", "180 × 180",
]

pub view Designer(plan: Plan) {
  design = plan.design
  (x, y) = (design.cherry.x, design.cherry.y)

  <div class="designer">
    <h3>"Design"</h3>
    <Row section={:title}><Title first={plan.title}/></Row>
    <Row section={:outline}>
      <label>
        "Outline"
        <select value={design.outline} on.change={ask(:outline, :outline(value))}>
          for i, order in orders {
            <option value={order.id}>"{order.title} ({shapes[i]})"</option>
          }
        </select>
      </label>
    </Row>
    <Row section={:cherry}>
      <Figure
        section={:cherry}
        label="Cherry x"
        figure={x}
        on.enter={ask(:cherry, :cherry(value, y))}
      />
      <Figure
        section={:cherry}
        label="Cherry y"
        figure={y}
        on.enter={ask(:cherry, :cherry(x, value))}
      />
      <Figure
        section={:cherry}
        label="Stem, ° right"
        figure={design.stem}
        on.enter={ask(:cherry, :stem(value))}
      />
    </Row>
    for at, inset in design.insets key at { <InsetRow at={at} inset={inset}/> }
    <small>"Places are in mm from the middle, with y upward."</small>
    <Row section={:insets}>
      for material in Material.all {
        <button on.click={ask(:insets, :add(material))}>
          <Icon name={icons.plus}/>"Add a {material.name}"
        </button>
      }
    </Row>
    <Row section={:tubs} role="group" aria-label="Ordered tubs">
      <span aria-hidden="true">"Tubs"</span>
      for tub in Tub.all {
        <label>
          <input
            type="checkbox"
            checked={design.tubs.has(tub)}
            on.change={ask(:tubs, :tub(tub, checked))}
          />
          {tub.label}
        </label>
      }
    </Row>
    <Row section={:limits}>
      <Figure
        section={:limits}
        label="Cuts"
        figure={design.cuts}
        on.enter={ask(:limits, :cuts(value))}
      />
      <Figure
        section={:limits}
        label="Ice to keep, %"
        figure={design.percent_to_keep}
        on.enter={ask(:limits, :percent_to_keep(value))}
      />
    </Row>
  </div>
}

// A title costs no carving, so it's kept at each key. If it ends up refused, the one from before
// the typing comes back.
view Title(first: Str) {
  var typed = Text(first)
  var settled = Text(first)

  fn settle() {
    if is_title(@typed) { @settled = @typed } else { ask(:title, :title(@settled)) }
    ask(:title, :title(@typed))
    @typed = @settled
  }

  <label>
    "Title"
    <input
      value={edit @typed}
      on.input={if is_title(@typed) { ask(:title, :title(@typed)) }}
      on.change={settle()}
    />
  </label>
}

view InsetRow(at: Int, inset: Inset) {
  (section, x, y, radius) = (Section.inset(at), inset.center.x, inset.center.y, inset.radius)
  name = "{if inset.material == :stone { "Stone" } else { "Cork" }} {at + 1}"

  <Row section={section} role="group" aria-label={name}>
    <Figure
      section={section}
      label="{name} x"
      figure={x}
      on.enter={ask(section, :inset(at, value, y, radius))}
    />
    <Figure
      section={section}
      label="{name} y"
      figure={y}
      on.enter={ask(section, :inset(at, x, value, radius))}
    />
    <Figure
      section={section}
      label="Radius {at + 1}"
      figure={radius}
      on.enter={ask(section, :inset(at, x, y, value))}
    />
    <button class="icon" aria-label="Remove {name}" on.click={ask(section, :remove(at))}>
      <Icon name={icons.trash_2}/>
    </button>
  </Row>
}

// The reason is given here as well as under the canvas, which a phone may have scrolled away.
view Row(section: Section, children: view(), ...div) {
  <div class="fields" ...>
    children()
    if workshop.refusal is some((at, objection)) and at == section {
      <p class="objection">{objection.reason()}</p>
    }
  </div>
}

view Figure(section: Section, label: Str, figure: Int, on.enter: Int) {
  fn enter(typed: Str) {
    on.enter(typed.trim().to_int() else return workshop.refuse(section, :not_whole))
  }

  <label>{label} <input type="number" value="{figure}" on.change={enter(value)}/></label>
}
