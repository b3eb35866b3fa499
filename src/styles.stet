// The styles that several parts of the screen share. heat.stet has the cells' colors.
import extra/tui { Style }

// For headings, hints and details.
pub const muted = Style { dim: true }

// For whatever is unsaved, outside its windows or left out.
pub const caution = Style { color: :yellow }
