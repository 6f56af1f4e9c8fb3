import icons { Icon }

// A button in one of the bars.
pub view Tool(label: Str, icon: icons.Drawing, ...button) {
  <button aria-label={label} ...><Icon name={icon}/><span>{label}</span></button>
}
