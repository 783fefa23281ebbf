# Asks the same question and prints the same milestones as live.sh, with no network.
set -e
echo "Connected to this laptop"
printf 'Name of the site: '
read -r site
for file in index.html style.css logo.svg; do
  echo "  copying $site/$file"
  sleep 0.5
done
echo "Uploaded 3 files"
sleep 0.5
echo "Deployed"
