// Small controls that several parts of the page use.
import icons { Icon }

// A button that shows only an icon, and has its label as a tooltip.
pub view IconButton(icon: icons.Drawing, label: Str, ...button) {
  <button type="button" class="icon ghost" aria-label={label} data-tip={label} ...>
    <Icon name={icon}/>
  </button>
}
