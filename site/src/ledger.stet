// Each stage's ratio, as a tag on the slate and as a line on the ticket.
import fields
import extra/data_table
import ./ruled_table { RuledTable }
import ./scene { Scene }
import ./tag_spots
import ./train { Stage }
import ./wording

// Only the first `shown` stages are tagged.
pub view Tags(scene: Scene, stages: List<Stage>, shown: Int, blamed: Int?) {
  live spots = tag_spots.choose(scene)

  for i in 0..shown {
    anchor = scene.stages[i].anchor()
    <g class="callout" class.blamed={blamed == i}>
      <path class="leader" d="M {anchor.svg()} L {@spots[i].svg()}"/>
    </g>
  }
  for i in 0..shown {
    <g
      class="callout"
      class.blamed={blamed == i}
      transform="translate({@spots[i].svg()}) scale({scene.unit})"
    >
      <g class="tag">
        <rect x="-6" y="-2.2" width="12" height="4.4" rx="2.2"/>
        <circle cx="-3.8" r="1.65"/>
        <text class="tag-number" x="-3.8">"{i + 1}"</text>
        <text class="tag-ratio" x="1.7">"×{wording.fraction(stages[i].ratio())}"</text>
      </g>
    </g>
  }
}

data Line { number: Int, name: Text, detail: Text, ratio: Text, so_far: Text }
Line is fields.Fields

fn line_for(stages: [Stage], index: Int) -> Line {
  speed = train.speeds(stages)[index + 1]
  Line {
    number: index + 1,
    name: wording.stage_name(stages, index),
    detail: wording.stage_detail(stages[index]),
    ratio: "×{wording.fraction(stages[index].ratio())}",
    so_far: "{wording.fraction(speed)} {wording.arrow(speed)}",
  }
}

pub view Ledger(stages: List<Stage>, shown: Int, blamed: Int?) {
  live lines = List.filled_by(shown, index => line_for(stages, index))
  live columns = [
    data_table.column("name", "Stage", sortable: false),
    data_table.column("ratio", "Ratio", sortable: false, numeric: true, cell_class: "stage-ratio"),
    data_table.column("so_far", "So far", sortable: false, numeric: true, cell_class: "so-far"),
  ]
  live table = data_table.table(@lines, line => "{line.number}", @columns)

  <RuledTable table={@table} label="Stages" class="stages">
    view cell(line, field) {
      if field == "name" {
        <div class="stage" class.blamed={blamed == line.number - 1}>
          <span class="stage-number">"{line.number}"</span>
          <span class="stage-name">{line.name}</span>
          <small>{line.detail}</small>
        </div>
      } else {
        "{@table.cell_text(line, field)}"
      }
    }
  </RuledTable>
}
