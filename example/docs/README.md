# Widgets

[Install it](setup/install.md), and then take [the tutorial](misc/tutorial-v2.md).
