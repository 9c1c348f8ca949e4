import icons { Icon }
import ../state/commands { Command }

pub view IconButton(icon: icons.Drawing, label: Str, ...button) {
  <button type="button" class="ghost icon" aria-label={label} data-tip={label} ...>
    <Icon name={icon}/>
  </button>
}

pub view CommandButton(icon: icons.Drawing, command: Command, is_on: Bool? = none) {
  <IconButton
    icon={icon}
    label={command.label}
    data-tip-keys={command.tip_keys()}
    aria-pressed={is_on}
    disabled={not command.is_available()}
    on.click={command.run()}
  />
}
