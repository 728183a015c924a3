import icons { Icon }

// A small button that shows only an icon, and has its name in a tooltip.
pub view ToolButton(label: Str, icon: icons.Drawing, ...button) {
  <button class="small ghost icon" aria-label={label} data-tip={label} ...>
    <Icon name={icon}/>
  </button>
}
