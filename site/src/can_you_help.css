.appeals small { white-space: normal }
