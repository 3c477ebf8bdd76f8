# fewerbits
Stores lists of measurements as small integers, within an error limit that you choose.
