{
  "live": "sh live.sh",
  "stand_in": "sh offline.sh",
  "milestones": ["Connected to *", "Uploaded * files", "Deployed"]
}
