// cgo only compiles the C files that are beside the package, so this brings in the generated ones.
#include "lib/drilldown_rt.c"
#include "lib/drilldown_try.c"

// An exported Go function can't have a const parameter, so the library reaches it through these.
extern drilldown_CountsOrNone drilldownCount(uint64_t source, drilldown_Filter *filter);

drilldown_CountsOrNone drilldown_Metrics_count(uint64_t source, const drilldown_Filter *filter) {
  return drilldownCount(source, (drilldown_Filter *)filter);
}

extern bool drilldownMaySend(uint64_t source, drilldown_Filter *filter);

bool drilldown_Metrics_may_send(uint64_t source, const drilldown_Filter *filter) {
  return drilldownMaySend(source, (drilldown_Filter *)filter);
}
