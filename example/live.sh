# Plays the part of a real deployment. With BAD_WIFI=1 it hangs during the upload.
set -e
sleep 1
echo "Connected to the cloud"
printf 'Name of the site: '
read -r site
for file in index.html style.css logo.svg; do
  echo "  sending $site/$file"
  sleep 1
  if [ -n "$BAD_WIFI" ]; then
    echo "no route to host, retrying" >&2
    sleep 600
  fi
done
echo "Uploaded 3 files"
sleep 1
echo "Deployed"
