module drilldown

go 1.24
