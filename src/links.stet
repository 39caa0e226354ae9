// A subscription, as one link in a chain of messages.
import ./topics { Filter }

// Names a subscription. It's the same link when its client reconnects and subscribes again.
pub data Link { client: Text, filter: Filter }

// In order, from the least important.
pub type Importance = low | normal | high | essential
