{
  "live": "sh ../live.sh",
  "milestones": ["Connected to *", "Uploaded * files", "Deployed"]
}
