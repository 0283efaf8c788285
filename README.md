# overlays
Decides which popovers, drawers and dialogs an outside press, Escape or back action should close,
and whether that input also reaches the page.
