// The search as the player is shown it.
import ./helm
import ./playback
import ./saving

// A hook is spent and saved as it starts down, but what it finds isn't shown until it lands.
pub live hunt = if playback.is_lowering {
  saving.hunt.without_hook(helm.position)
} else {
  saving.hunt
}

pub live is_over = @hunt.outcome() != :searching
pub live bells_raised = saving.past.bells_with(@hunt)
