.followers > li > div { flex: 0 1 16rem }
