# API

## Requests

![How a request flows](../images/flow.svg)

Start with [the tutorial](tutorial-v2.md).
