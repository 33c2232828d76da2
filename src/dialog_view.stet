// The boxes in which the agent types, or confirms a removal.
part of view

const dialog_width: ui.Length = :fixed(60)
const hours_field = "Hours of use"

fn open_dialog(edit app: App) {
  edit dialog = app.dialog else return
  var outcome = Outcome.open
  title: Text = dialog_title(dialog)
  ui.dialog("dialog", title, width: dialog_width, () => {
    is_submitted = match edit dialog {
      :appliance(_, draft) => appliance_fields(edit draft)
      :shade(ranges) => field("Hours", edit ranges, "such as 6-9, 16-19")
      :customer(name) => field("Name", edit name, "and village, if you like")
      :removal(index) => removal_question(app.visit.appliances[index])
    }

    ui.text(if app.mistake is some(mistake) { mistake.message } else { " " }, style: warning)
    hint = if dialog is :removal(_) { "y remove  Esc keep" } else { "Enter accept  Esc cancel" }
    ui.label(
      if dialog is :appliance(_, _) { "{hint}  ↑↓ field  Space tick" } else { hint },
      style: muted,
    )
    if is_submitted { outcome = :submitted }
    if ui.is_pressed(:escape) { outcome = :canceled }
  })

  match outcome {
    :open => {}
    :submitted => app.submit_dialog()
    :canceled => app.close_dialog()
  }
}

type Outcome = open | submitted | canceled

table dialog_title(dialog: Dialog) -> Str {
  :appliance(_, _) => "Appliance"
  :shade(_)        => "When is the roof shaded?"
  :customer(_)     => "Customer"
  :removal(_)      => "Remove"
}

// Returns true when Enter is pressed in any of the fields, or on the tick box.
fn appliance_fields(edit draft: Draft) -> Bool {
  entered = [
    field("Name", edit draft.name),
    field(hours_field, edit draft.hours, "such as 18-22, 5-7"),
    field("How many", edit draft.count),
    field("Watts each", edit draft.watts),
    field("Running, % of the hour", edit draft.running_percent),
  ]
  ui.checkbox("essential", "Essential: the kit must keep it on", edit draft.is_essential)
  is_last_entered = field("Could move to", edit draft.could_move_to, "other hours, such as 9-17")

  // A text field takes Enter itself, but the tick box passes it on.
  ui.is_pressed(:enter) or entered.has(true) or is_last_entered
}

fn field(title: Str, edit value: Text, placeholder: Str = "") -> Bool {
  var is_entered = false
  ui.row(() => {
    ui.label(title, style: Style { bold: ui.has_focus(title) }, width: :fixed(24))
    is_entered = ui.text_input(title, edit value, placeholder)
  })

  is_entered
}

fn removal_question(appliance: Appliance) -> Bool {
  ui.text("Remove {appliance.title()}, used {appliance.hours.in_words()}?")
  ui.is_pressed(:char('y'))
}
