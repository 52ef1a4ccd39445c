// The badge that shows what someone has allowed, and opens a menu to change it.
import icons { Icon }
import widgets/menus
import ../casting
import ../rules/cast { Permission, Subject, SubjectId }
import ../wording { permission_label, permission_meaning }

pub view PermissionMenu(id: SubjectId, subject: Subject) {
  live current = permission_label(subject.kind, subject.permission)

  <menus.Menu
    class="permission is-{subject.permission.name}"
    aria-label="Permission for {subject.name}: {@current}"
  >
    view label() {
      "{@current}"
      <Icon name={icons.chevron_down}/>
    }
    for choice in Permission.all if subject.kind.can_have(choice) {
      <menus.RadioItem
        class="choice"
        aria-label={permission_label(subject.kind, choice)}
        checked={choice == subject.permission}
        on.click={casting.set_permission(id, choice)}
      >
        <span class="choice-words">
          {permission_label(subject.kind, choice)}
          <small class="muted">{permission_meaning(subject.kind, choice)}</small>
        </span>
      </menus.RadioItem>
    }
  </menus.Menu>
}
