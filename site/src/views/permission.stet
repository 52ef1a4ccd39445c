// The badge that shows what someone has allowed, and opens a menu to change it.
import icons { Icon }
import widgets/menus
import ../casting
import ../figures
import ../rules/cast { Permission, Subject, SubjectId }
import ../wording { permission_label, permission_meaning, shot_name }

pub view PermissionMenu(id: SubjectId, subject: Subject) {
  live shots =
    figures.shots.filter(shot => shot.features(id) or subject.withheld_shots.has(shot.number))
  live withheld =
    @shots.map(shot => shot.number).filter(number => subject.withheld_shots.has(number))
  live current = permission_label(subject.kind, subject.permission) + exception_text(@withheld)

  <menus.Menu
    class="permission is-{subject.permission.name}"
    aria-label="Permission for {subject.name}: {@current}"
  >
    view label() {
      "{@current}"
      <Icon name={icons.chevron_down}/>
    }
    for choice in Permission.all if subject.kind.can_have(choice) {
      <menus.RadioItem
        class="choice"
        aria-label={permission_label(subject.kind, choice)}
        checked={choice == subject.permission}
        on.click={casting.set_permission(id, subject, choice)}
      >
        <span class="choice-words">
          {permission_label(subject.kind, choice)}
          <small class="muted">{permission_meaning(subject.kind, choice)}</small>
        </span>
      </menus.RadioItem>
    }
    if not @shots.is_empty() {
      <hr/>
      <div role="group" aria-label="Keep out of">
        <p class="group-title" aria-hidden="true">"Keep out of"</p>
        for shot in @shots {
          is_withheld = @withheld.has(shot.number)
          <menus.CheckboxItem
            checked={is_withheld}
            on.click={casting.set_withheld(id, subject, shot.number, not is_withheld)}
          >
            <span class="shot-name">{shot_name(shot)}</span>
          </menus.CheckboxItem>
        }
      </div>
    }
  </menus.Menu>
}

fn exception_text(withheld: [Int]) -> Text {
  match withheld {
    [] => ""
    [number] => " · not shot {number}"
    else => " · {withheld.size} shots out"
  }
}
