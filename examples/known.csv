build,note,tests
4112,bug 1207,linux/json-parse
4110-4115,bug 1211,*/string-*
4020,bug 1180,mac/*
