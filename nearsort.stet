// A stable merge sort for lists that are already almost in order.

pub module
