// The button that names a role's player, and the sheet that it opens to explain the match and
// to send on an understudy.
import fields
import icons { Icon }
import extra/data_table
import ../art/prop_art { PropIcon }
import ../game
import ../rules/auditions { Audition, Verdict, auditions }
import ../rules/night { Night }
import ../rules/props { Prop }
import ../rules/roles { convincing_score, perfect_score }
import ../story/sleepers { Sleeper }
import ./double_clicks
import ./sheet { Sheet }
import ./wording { explain_hitch }

// Unless it's just for reading, the dream has to be the one that's being set or played.
pub view MatchButton(night: Night, dream_index: Int, position: Int, is_for_reading: Bool = false) {
  var is_open = false
  live role = night.dream(dream_index).roles[position]
  live billing = match night.players(dream_index).get(position) {
    some(prop) => "{prop.label} {@role.score(prop, night.sleeper)}/{perfect_score}"
    none => "Nobody"
  }

  fn why_not(understudy: Prop) -> Text? {
    if is_for_reading { return "Just for reading here" }
    night.hitch(position, understudy).map(explain_hitch)
  }

  fn send_on(understudy: Prop) {
    if not game.send_on(night.staging(), position, understudy) { return }
    double_clicks.pause_after_understudy()
    @is_open = false

    // A dialog gives the focus back, but not every browser focuses a button that's clicked.
    Window.focus("billing-{position}")
  }

  <button
    id={if not is_for_reading { "billing-{position}" }}
    class="small billing"
    aria-label="Inspect {@role.title}: {@billing}"
    on.click={@is_open = true}
  >
    {@billing}
    <Icon name={icons.search}/>
  </button>
  if @is_open {
    <Sheet title="Casting {@role.title}" on.close={@is_open = false}>
      <p>
        "It wants something " <b>{@role.scale.name}</b> " and " <b>{@role.shape.name}</b>
        " that {night.sleeper.label} associates with " <b>{@role.part.feeling.name}</b> ". "
        "The best free prop onstage gets the part, and stirs its memory with {convincing_score} points or more."
      </p>
      <ScoreTable
        lines={auditions(night, dream_index, position).map(score_line)}
        sleeper={night.sleeper}
      >
        view offer(prop) {
          if why_not(prop) is some(reason) {
            <span class="hitch">{reason}</span>
          } else {
            <button
              class="small send-on"
              aria-label="Send on the {prop.name}"
              on.click={send_on(prop)}
            >
              "Send on"
            </button>
          }
        }
      </ScoreTable>
    </Sheet>
  }
}

pub data ScoreLine { prop: Prop, scale: Int, shape: Int, feeling: Int, total: Int, verdict: Text }
pub ScoreLine is fields.Fields

fn score_line(audition: Audition) -> ScoreLine {
  points = audition.points
  ScoreLine {
    prop: audition.prop,
    scale: points.scale,
    shape: points.shape,
    feeling: points.feeling,
    total: points.total(),
    verdict: explain(audition.verdict),
  }
}

fn explain(verdict: Verdict) -> Text {
  match verdict {
    :chosen => "Gets the part"
    :taken(role) => "Already cast as {role}"
    :lost_tie => "Tied, but later in the alphabet"
    :outscored => "Outscored"
    :in_wings => "In the wings"
  }
}

view ScoreTable(lines: List<ScoreLine>, sleeper: Sleeper, offer: view(Prop)) {
  live columns = [
    data_table.column("prop", "Prop"),
    data_table.column("scale", "Size"),
    data_table.column("shape", "Shape"),
    data_table.column("feeling", "Association"),
    data_table.column("total", "Match"),
    data_table.column("verdict", "Verdict", sortable: false, cell_class: "wrap"),
  ]
  live scores = data_table.table(lines, line => line.prop.name, @columns)

  <data_table.Table table={@scores} label="Auditions" class="scores">
    view cell(line, field) {
      match field {
        "prop" => <span class="candidate"><PropIcon prop={line.prop}/>{line.prop.label}</span>
        "scale" => <Points reason={line.prop.scale.name} points={line.scale}/>
        "shape" => <Points reason={line.prop.shape.name} points={line.shape}/>
        "feeling" => <Points reason={sleeper.feeling(line.prop).name} points={line.feeling}/>
        "total" => <b class="total" class.convincing={line.total >= convincing_score}>
          "{line.total}"
        </b>
        else => <div class="standing">
          <span class="verdict">{line.verdict}</span>
          offer(line.prop)
        </div>
      }
    }
  </data_table.Table>
}

view Points(reason: Str, points: Int) {
  <span class="points" class.nothing={points == 0}>"{reason} +{points}"</span>
}
