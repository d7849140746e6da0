# drilldown

A library for Go that finds the few slices of traffic that explain a rise in errors.
