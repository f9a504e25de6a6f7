# cautious
Improves the settings of a running system, trying only those that earlier results show to be safe.
