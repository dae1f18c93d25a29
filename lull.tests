// A Collector's tests are in files that are named for its rules, such as forced_limit.tests. Only
// this file can see its private fields.

pub fn heap_of(collector: Collector) -> read Heap { collector.heap }
