// Draws from an open-ended set of categories, in which popular ones grow and new ones keep
// appearing. This is the hierarchical Pitman-Yor process.

pub module

import ./core/settings

pub type Settings = settings.Settings
pub type InvalidSettings = settings.InvalidSettings
