# Install

![The installer](../images/installer.svg)

## Your key

Every [request](../misc/api.md#requests) needs one.
