# First steps

Find [your key][key].

<img src="../images/flow.svg" width="200">

Link to a page like this:

```md
[the API](api.md)
```

[key]: ../setup/install.md#your-key
