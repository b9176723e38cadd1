<svg xmlns="http://www.w3.org/2000/svg" viewBox="0 0 40 40"><path d="M12 20l4 6h-2l3 5h-4v3h-2v-3H7l3-5H8zM27 11l4 6h-2l3 5h-4v3h-2v-3h-4l3-5h-2z" fill="#1d4a26" opacity=".17"/></svg>
